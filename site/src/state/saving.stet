// Stores the open plan in the browser, with a shelf of the plans that it replaced. This measures
// and writes, and rules/keeping.stet decides what fits.
import json
import storage
import widgets/toasts
import ../rules/example
import ../rules/keeping { Fit }
import ../rules/plan { Plan }
import ./presses
import ./quota

const plan_key = "plan"
const shelf_key = "replaced plans"

// The plans that are meant for the shelf, newest first, and how they fit beside an open plan.
pub type Shelving { plans: List<Plan>, fit: Fit }

// This only measures. The presses of Turn never take a plan's room, so theirs counts as free.
fn Shelving.of(open: Plan, take plans: List<Plan>) -> Shelving {
  (size, last_size) = (quota.size_of(plan_key, json.encode(open)), quota.used_by(plan_key))
  empty_shelf = quota.size_of(shelf_key, "[]")

  // There's a comma before each but the first.
  sizes = List.filled_by(plans.size, i => Size(json.encode(plans[i]).utf16_size() + min(i, 1)))
  room = quota.room_for(
    max(size, last_size) + empty_shelf + sizes.sum(),
    last_size + quota.used_by(shelf_key) + presses.room_taken(),
  )
  Shelving { plans, fit: Fit.of(size, last_size, sizes, room - empty_shelf) }
}

// `on.outside_change` runs when another tab has changed the open plan.
pub helper saved_plans(on.outside_change) {
  live store =
    storage.slot(plan_key, example.business_park(), on.outside_change: on.outside_change())

  live shelf = storage.slot(shelf_key, List<Plan>())

  pub live open = @store.value
  pub live replaced = @shelf.value
  pub live is_unreadable = @store.is_unreadable

  // The shelf for when another plan takes the open one's place. It's none if there's no room to
  // keep the open one, unless that may be lost. The example can always be had again, so it isn't
  // kept.
  pub fn shelving_for(other: Plan, may_lose: Bool) -> Shelving? {
    @shelf.read_again()
    current = copy @open
    older = @replaced.filter(plan => plan != current)
    if current != example.business_park() {
      with_current = Shelving.of(other, [current] + older)
      if with_current.fit.holds_newest { return with_current }
      if not may_lose { return none }
    }

    Shelving.of(other, older)
  }

  // Makes this the open plan. Measuring is slow, so with no shelving it's left until a write fails.
  // A slot that fails to save says so, and holds its value for the next try.
  pub fn save(plan: Plan, shelving: Shelving? = none) {
    presses.forget()
    if shelving is some(measured) { write(plan, measured) } else { @store.set(plan) }
    if shelving?.fit.is_saved == false { return }

    // Stet's slots may take a little of the room for themselves as they save, so try twice.
    for _ in 0..2 {
      if not (@store.has_failed or @shelf.has_failed) { return }

      @shelf.read_again()
      again = Shelving.of(plan, @replaced)
      if not again.fit.is_saved { return }

      write(plan, again)
    }
  }

  fn write(plan: Plan, shelving: Shelving) {
    Shelving { plans, fit } = shelving
    kept: List<Plan> = copy plans[..fit.kept]
    if fit.is_open_first { @store.set(plan) }
    if kept != @replaced or @shelf.has_failed { @shelf.set(kept) }
    if not fit.is_open_first { @store.set(plan) }

    if fit.kept < plans.size { name_the_dropped(plans[fit.kept..]) }
  }
}

fn name_the_dropped(plans: [Plan]) {
  titles = plans.reversed().map(plan => "“{plan.title}”")
  verb = if titles.size == 1 { "is" } else { "are" }
  toasts.show(
    "To make room, {titles.join(", ")} {verb} no longer kept under New.",
    kind: :warning,
    duration: 20s,
  )
}
