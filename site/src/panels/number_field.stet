// The fields that take a number, and what each one says when it refuses an entry.
import notices { Notices }
import widgets/toasts

// The type of a field's value decides what it takes, and these are the words for that.
pub table Field  | label: Str            | range: Str      | decimals: Str {
  roof_ratio     | "Roofs (%)"           | "0 to 1000"     | "one decimal"
  paving_ratio   | "Paving (%)"          | "0 to 1000"     | "one decimal"
  fill_ratio     | "Filling (%)"         | "0 to 1000"     | "one decimal"
  existing_slope | "Old slope"           | "0 to 20"       | "one decimal"
  new_slope      | "New slope"           | "0 to 20"       | "one decimal"
  strip_width    | "Strip (m)"           | "0 to 50"       | "one decimal"
  level          | "Water level (m NAP)" | "-20 to 400"    | "two decimals"
  bank_height    | "Bank height (m)"     | "0.01 to 10"    | "two decimals"
  rise           | "Allowed rise (m)"    | "0.01 to 10"    | "two decimals"
  east           | "East (m)"            | "-2000 to 2000" | "one decimal"
  south          | "South (m)"           | "-2000 to 2000" | "one decimal"
  corner_east    | "Its east (m)"        | "-2000 to 2000" | "one decimal"
  corner_south   | "Its south (m)"       | "-2000 to 2000" | "one decimal"
  width          | "Width (m)"           | "0.1 to 4000"   | "one decimal"
  depth          | "Depth (m)"           | "0.1 to 4000"   | "one decimal"
}

fn Field.refusal(self) -> Text {
  "{@label} takes a number from {@range}, with at most {@decimals}."
}

// The caller gives the input its `value` and `on.change`, and so its type. That handler isn't run
// for a blank entry, and no notice is raised, so a blank is answered here.
pub view NumberField(field: Field, ...input) {
  <label>
    {field.label}
    <input
      // A phone's decimal keypad has no minus sign.
      inputmode={if field.range.starts_with("-") { none } else { some("decimal") }}
      on.change={if value.is_blank() { toasts.show(field.refusal(), kind: :warning) }}
      ...
    />
  </label>
}

// Text that doesn't read as a field's type never reaches its handler. Stet raises a notice instead,
// which starts with the field's label, and this rewords it. Draw it once on the page.
pub view Refusals() {
  <Notices class="refusals">
    view show(notice) {
      if notice.kind == :invalid
          and Field.all.first_where(field => notice.text.starts_with(field.label)) is some(field) {
        <p><span>{field.refusal()}</span><notices.Buttons notice={notice}/></p>
      }
    }
  </Notices>
}
