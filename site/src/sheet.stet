// The balance sheet that's printed for the permit file.
import locale
import extra/data_table { column }
import ./map/drawing { Drawing }
import ./map/key { Key }
import ./panels/balance_panel { Outcome, Verdict }
import ./report
import ./rules/bodies
import ./rules/geometry { Bounds }
import ./rules/plan { Plan }
import ./rules/review { Account }
import ./state/document
import ./words

pub view Sheet() {
  var today = locale.local_date(Clock.now())

  <article class="sheet light">
    <header>
      <h2>{document.plan.title}</h2>
      <p>
        "Water storage balance" if @today is some(day) { ", {locale.date(day)}" }
      </p>
      if document.plan.origin is some(origin) {
        <p class="origin">"The origin, East 0, South 0, is at {words.origin(origin)}."</p>
      }
    </header>
    <Verdict/>
    if not document.found.is_empty() {
      <ul class="sheet-findings">
        for i, finding in document.found key i {
          <li>
            <strong>
              if finding.is_problem() { "Problem: " } else { "Advice: " }
            </strong>
            {report.sentence(finding, document.plan)}
          </li>
        }
      </ul>
    }
    <SitePlan/>
    for account in document.review.accounts key account.area.id { <Ledger account={account}/> }
    <Schedule/>
    <Method/>
  </article>
}

// In millimeters. On a coarser map than this, a mowing strip is only a few pixels wide.
const coarsest_pixel = 600.0
const close_up_margin = 25 * geometry.meter

view SitePlan() {
  <figure><SheetMap label="Site plan" bounds={document.plan.bounds()}/><Key/></figure>
  if close_up(document.plan) is some(bounds) {
    <figure>
      <figcaption><h3>"The proposal, close up"</h3></figcaption>
      <SheetMap label="The proposal, close up" bounds={bounds} is_close_up={true}/>
    </figure>
  }
}

// A proposal that would be lost on the map of a whole survey gets a map of its own.
fn close_up(plan: Plan) -> Bounds? {
  corners = plan.proposals().flat_map(shape => shape.corners)
  if corners.is_empty() or pixel_for(plan.bounds()) <= coarsest_pixel { return none }

  tight = Bounds.around(corners)
  bounds = Bounds {
    left: tight.left - close_up_margin,
    top: tight.top - close_up_margin,
    right: tight.right + close_up_margin,
    bottom: tight.bottom + close_up_margin,
  }

  if 1.5 * pixel_for(bounds) <= pixel_for(plan.bounds()) { bounds } else { none }
}

// A map is drawn for a box of about 680 by 480 pixels.
fn pixel_for(bounds: Bounds) -> F64 {
  max(max(F64(bounds.width()) / 660.0, F64(bounds.height()) / 460.0), 10.0)
}

view SheetMap(label: Str, bounds: Bounds, is_close_up: Bool = false) {
  pixel = pixel_for(bounds)
  (width, height) = (680.0 * pixel, F64(bounds.height()) + 60.0 * pixel)
  (left, top) = (F64(bounds.center().x) - width / 2.0, F64(bounds.top) - 24.0 * pixel)
  meters = key.round_length(pixel)

  // A name that's centered in this isn't cut off at the map's edge.
  inset = geometry.rounded(70.0 * pixel)
  frame = Bounds {
    ..bounds,
    left: geometry.rounded(left) + inset,
    right: geometry.rounded(left + width) - inset,
  }

  <svg viewBox="{left} {top} {width} {height}" role="img" aria-label={label}>
    <Drawing
      plan={document.plan}
      review={document.review}
      found={document.found}
      pixel={pixel}
      frame={if is_close_up { frame } else { none }}
    />
    <g class="sheet-scale" transform="translate({left} {top + height}) scale({pixel})">
      <path d="M14 -18v6h{F64(meters) * 1000.0 / pixel}v-6"/>
      <text x={20.0 + F64(meters) * 1000.0 / pixel} y="-11">"{meters} m"</text>
    </g>
  </svg>
}

view Ledger(account: Account) {
  live columns = [
    column("item", "Item", sortable: false),
    column("working", "Working", sortable: false),
    column("owed", "Owed (m²)", sortable: false, numeric: true),
    column("provided", "Provided (m²)", sortable: false, numeric: true),
  ]
  live lines = report.ledger(account, document.plan.rules) + [report.total(account)]
  live table = data_table.table(@lines, line => line.item, @columns)

  <section class="ledger">
    <header>
      <h3>{account.area.name}</h3>
      <span>
        "{words.level(account.area.levels.level)}, banks {account.area.levels.bank_height} m high"
      </span>
      <Outcome account={account}/>
    </header>
    <data_table.Table table={@table} label="Balance of {account.area.name}" cards={false}/>
    <p>{report.storage(account)}</p>
  </section>
}

view Schedule() {
  live columns = [
    column("shape", "Shape", sortable: false),
    column("area", "Area", sortable: false),
    column("size", "Size", sortable: false, numeric: true),
    column("counts_as", "Counts as", sortable: false),
  ]
  live parts =
    document.plan.proposals().flat_map(shape => report.parts(shape, document.plan, document.review))
  live table = data_table.table(@parts, part => part.id, @columns, data_table.Query {
    page_size: max(1, @parts.size),
  })

  <section class="schedule">
    <h3>"Proposed shapes, by area"</h3>
    <data_table.Table
      table={@table}
      label="Proposed shapes"
      empty="Nothing is proposed."
      cards={false}
    />
  </section>
}

view Method() {
  rules = document.plan.rules

  <section class="method">
    <h3>"Rules applied"</h3>
    <p>
      "Open water is owed for {rules.roof_ratio}% of new roofs, {rules.green_roof_ratio}% of green roofs, "
      "{rules.paving_ratio}% of new paving, {rules.permeable_ratio}% of permeable paving, "
      "and {rules.fill_ratio}% of water that is filled or cut off. "
      "Existing banks slope at 1 in {rules.existing_slope}, and new banks at 1 in {rules.new_slope}. "
      "Each ditch needs a mowing strip of {rules.strip_width} m, from the top of either bank."
    </p>
    <p>
      "Water is measured at the waterline. A bank counts as length × slope × rise ÷ 2 of open water, "
      "and storage is open water × rise. What is owed is rounded up, and what is provided is rounded down. "
      "One area's surplus doesn't meet another's shortfall."
    </p>
    <p>
      "New water earns credit if it is connected to {bodies.least_own_water} m² or more of its area's existing water, "
      "and its banks do where there is grass for their whole width. It may not join two levels, "
      "even through existing water under {bodies.least_own_water} m², and nor may a new culvert. "
      "A new pond in a ditch's strip needs a strip of its own."
    </p>
  </section>
}
