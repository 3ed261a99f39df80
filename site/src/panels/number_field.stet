// The fields that take a number, and what each one says when it refuses an entry.
import unicode
import widgets/toasts

// Each range is that of the type which the field's number goes into.
pub table Field    | label: Str            | low: F64 | high: F64 {
  roof_ratio       | "Roofs (%)"           | 0.0      | 1000.0
  paving_ratio     | "Paving (%)"          | 0.0      | 1000.0
  green_roof_ratio | "Green roofs (%)"     | 0.0      | 1000.0
  permeable_ratio  | "Permeable (%)"       | 0.0      | 1000.0
  fill_ratio       | "Filling (%)"         | 0.0      | 1000.0
  existing_slope   | "Old slope"           | 0.0      | 20.0
  new_slope        | "New slope"           | 0.0      | 20.0
  strip_width      | "Strip (m)"           | 0.0      | 50.0
  level            | "Water level (m NAP)" | -20.0    | 400.0
  bank_height      | "Bank height (m)"     | 0.01     | 10.0
  rise             | "Allowed rise (m)"    | 0.01     | 10.0
  east             | "East (m)"            | -2000.0  | 2000.0
  south            | "South (m)"           | -2000.0  | 2000.0
  corner_east      | "Its east (m)"        | -2000.0  | 2000.0
  corner_south     | "Its south (m)"       | -2000.0  | 2000.0
  width            | "Width (m)"           | 0.1      | 4000.0
  depth            | "Depth (m)"           | 0.1      | 4000.0
}

fn Field.refusal(self, places: Int) -> Text {
  decimals = if places == 1 { "one decimal" } else { "two decimals" }
  "{@label} takes a number from {@low} to {@high}, with at most {decimals}."
}

// The input holds text, since one that's given a number is read by the browser's language.
pub view NumberField<D: Decimal>(field: Field, number: D, on.change: D) {
  fn enter(typed: Str) {
    if read_number<D>(typed) is some(entry) and field.low <= F64(entry) <= field.high {
      on.change(entry)
    } else {
      toasts.show(field.refusal(D.places), kind: :warning)
    }
  }

  <label>
    {field.label}
    <input
      // A phone's decimal keypad has no minus sign.
      inputmode={if field.low < 0.0 { none } else { some("decimal") }}
      value={number.text()}
      on.change={enter(value)}
    />
  </label>
}

// A comma or a point is the decimal mark. Zeros count as decimals too, so that "1,000" is refused,
// and isn't taken for either of the numbers that it could mean.
fn read_number<D: Decimal>(typed: Str) -> D? {
  var plain = ""
  for char in unicode.trim(typed).chars { plain.add(in_ascii(char)) }

  (decimals, _) = unicode.split_prefix_where(plain.cut('.').1 else "", char => char.is_digit())
  if decimals.size > D.places { none } else { D.read(plain) }
}

// Some keyboards have digits and signs of their own.
fn in_ascii(char: Char) -> Text {
  match char {
    ',' | '٫' | '，' | '．' => "."
    '−' | '－' => "-"
    else => if unicode.digit_value(char) is some(digit) { "{digit}" } else { "{char}" }
  }
}
