// The sentences and ledger lines that the side panel and the printed sheet have in common.
import fields
import ./rules/assessment { Verdict }
import ./rules/bodies
import ./rules/findings { Finding }
import ./rules/ground { Effect }
import ./rules/plan { Plan, Rules, Shape }
import ./rules/review { Account, Review }
import ./rules/split
import ./rules/takeoff { Amount, Plot }
import ./words { figure, square_meters }

// A line of an area's balance, with the sum that a reader needs to check it.
pub data Line { key item: Text, working: Text, owed: Text = "", provided: Text = "" }
pub Line is fields.Fields

// An item that the plan doesn't have is left out.
pub fn ledger(account: Account, rules: Rules) -> List<Line> {
  Account { measured, balance, .. } = account
  old_banks = "m × {rules.existing_slope} × {balance.rise} m ÷ 2"
  new_banks = "m × {rules.new_slope} × {balance.rise} m ÷ 2"
  [
    debt("New roofs", measured.new_roof, "m² × {rules.roof_ratio}%", balance.roofs),
    debt("Green roofs", measured.green_roof, "m² × {rules.green_roof_ratio}%", balance.green_roofs),
    debt("New paving", measured.new_paving, "m² × {rules.paving_ratio}%", balance.paving),
    debt(
      "Permeable paving",
      measured.permeable_paving,
      "m² × {rules.permeable_ratio}%",
      balance.permeable_paving,
    ),
    debt("On hard ground", measured.already_hard, "m², adds no demand", 0),
    debt("Water filled", measured.filled, "m² × {rules.fill_ratio}%", balance.filled),
    debt("Water cut off", measured.cut_off, "m² × {rules.fill_ratio}%", balance.cut_off),
    debt("Banks lost", measured.banks_lost, old_banks, balance.banks_lost),
    credit("New water", measured.dug, "m², connected", balance.dug),
    credit("New banks", measured.banks_dug, new_banks, balance.banks_dug),
    credit("Banks without room", measured.banks_without_room, "m, earns no credit", 0),
    credit("Isolated water", measured.isolated, "m², earns no credit", 0),
  ].filter_map(line => line)
}

fn debt(item: Str, quantity: Amount, rate: Str, water: Amount) -> Line? {
  if quantity == 0 { return none }
  Line { item, working: "{figure(quantity)} {rate}", owed: figure(water) }
}

fn credit(item: Str, quantity: Amount, rate: Str, water: Amount) -> Line? {
  if quantity == 0 { return none }
  Line { item, working: "{figure(quantity)} {rate}", provided: figure(water) }
}

pub fn total(account: Account) -> Line {
  balance = account.balance
  Line {
    item: "Total",
    working: "",
    owed: figure(balance.required()),
    provided: figure(balance.provided()),
  }
}

pub fn outcome(account: Account) -> Text {
  balance = account.balance
  if balance.shortfall() > 0 { return "{square_meters(balance.shortfall())} short" }
  if balance.surplus() > 0 { return "{square_meters(balance.surplus())} to spare" }
  "In balance"
}

pub fn storage(account: Account) -> Text {
  balance = account.balance
  (lost, gained) = (balance.storage(balance.required()), balance.storage(balance.provided()))
  ending = if lost > gained { ", which is {lost - gained} m³ too little" } else { "" }
  "At a rise of {balance.rise} m, {lost} m³ of storage is lost and {gained} m³ gained{ending}."
}

table describe(effect: Effect) -> Str {
  :new_roof         => "new roof"
  :green_roof       => "green roof"
  :new_paving       => "new paving"
  :permeable_paving => "permeable paving"
  :already_hard     => "on hard ground"
  :filled           => "water filled"
  :cut_off          => "water cut off"
  :dug              => "new water"
  :isolated         => "not connected"
}

// The part of a shape that lies in one area, and what it counts as there.
pub data Part { key id: Text, shape: Text, area: Text, size: Text, counts_as: Text }
pub Part is fields.Fields

pub fn parts(shape: Shape, plan: Plan, review: Review) -> List<Part> {
  changed = review.plots_changed_by(shape.id)
  split.shares(review.survey.patches, shape.id).filter(share => share.size > 0).map(share => Part {
    id: "{shape.id} in {share.area else -1}",
    shape: shape.name,
    area: if share.area is some(area) { name(plan, area) } else { "Outside every area" },
    size: square_meters(share.size),
    counts_as: if shape.kind.is_proposed and share.area is some(area) {
      counts_as(changed, area)
    } else {
      ""
    },
  })
}

fn counts_as(plots: [Plot], area: Int) -> Text {
  effects = Effect.all.filter_map(effect => {
    size = takeoff.square_meters(takeoff.measure(plots, area, effect))
    if size > 0 { some("{square_meters(size)} {describe(effect)}") } else { none }
  })

  if effects.is_empty() { "changes nothing" } else { effects.join(", ") }
}

pub fn headline(verdict: Verdict) -> Text {
  match verdict {
    :problems(count) => "{count.with_noun("problem", "problems")} to resolve"
    :nothing_proposed => "Nothing is proposed yet"
    :passes => "The plan meets the board's rules"
  }
}

pub fn sentence(finding: Finding, plan: Plan) -> Text {
  subject = name(plan, finding.subject())
  match finding {
    :short(_, size) => "{subject} needs {square_meters(size)} more open water."
    :strip_blocked(it) => "{subject} leaves {words.clear_width(it.clear_width)} of the {plan.rules.strip_width} m mowing strip along {name(plan, it.ditch)}."
    :outside_areas(_, size) =>
      "{subject} has {square_meters(size)} outside every water level area, which can't be balanced."
    :culvert_between_areas(_) =>
      "{subject} joins an area's water to water outside that area, which has to be kept apart."
    :culvert_outside_areas(_) =>
      "{subject} could join two water levels, since its ends aren't both in one area's water."
    :isolated(_, area, size) => "{subject} earns no credit for {square_meters(size)} that isn't connected to the water of {name(plan, area)}. A culvert or a ditch can join it up."
    :cut_off(_, size) => "{subject} loses {square_meters(size)} of existing water that the plan cuts off. A culvert can keep it connected."
    :strip_cut(it) => "{subject} cuts into the mowing strip along {name(plan, it.ditch)}, so the machine has to go round it."
    :levels_meet(_) => "{subject} joins two water levels, so a dam is needed."
    :shared_water(_) => "{subject} crosses a boundary. Each part counts as its own area's water, as if a weir stood there."
    :shared_small_water(_) => "{subject} crosses a boundary. A part that's under {bodies.least_own_water} m² isn't its area's own water, and is no weir for new water or a culvert."
    :dry_culvert(_) => "{subject} connects nothing, since an end of it isn't in water."
  }
}

pub fn name(plan: Plan, id: Int) -> Text {
  plan.shape(id)?.name else panic("a review only names the shapes of its plan")
}
