// The plan that's open, which is saved in the browser, and all that follows from it.
import json
import storage
import extra/undo
import widgets/toasts
import ../rules/assessment { Assessment }
import ../rules/edits { Turning }
import ../rules/example
import ../rules/keeping
import ../rules/plan { Plan, Shape }
import ./quota

const plan_key = "plan"
const shelf_key = "replaced plans"

// A plan, and the presses of Turn that it has had since any other edit.
data Version { plan: Plan, turning: Turning? }

var history = undo.History<Version>.new()

// What the plan would be if the drag in progress ended now. It's shown, but not saved.
var draft: Plan? = none

// Undoing past another tab's change would erase that tab's work.
live store = storage.slot(plan_key, example.business_park(), on.outside_change: {
  @history.clear()
  @draft = none
})

// A reload is no edit, so the presses are saved too, if there's room.
live presses = storage.slot<Turning?>("turning", none, shows_notice: false)

// Undo doesn't outlast the tab, so the last few plans that were replaced are saved too, newest
// first.
live shelf = storage.slot(shelf_key, List<Plan>())

pub live replaced = @shelf.value
pub live saved = @store.value
pub live plan = @draft else @saved
live version = Version { plan: @saved, turning: @presses.value }
live assessment = Assessment.of(@plan)
pub live review = @assessment.review
pub live found = @assessment.found
pub live verdict = @assessment.verdict
pub live is_unreadable = @store.is_unreadable
pub live can_undo = @history.can_undo()
pub live can_redo = @history.can_redo()

// Saves the plan, as one step for Undo.
pub fn commit(changed: Plan) { advance(Version { plan: changed, turning: none }) }

pub fn turn(shape: Shape, degrees: Int) {
  turning = Turning.of(shape, degrees, @presses.value)
  advance(Version { plan: edits.with_shape(@saved, turning.shape()), turning })
}

fn advance(next: Version) {
  if next.plan != @saved {
    @history.record(@version)
    save(next)
  } else if next.turning is not none {
    // A press counts even if the shape is too large to lie at that angle.
    @presses.set(next.turning)
  }

  @draft = none
}

fn save(next: Version) {
  forget_presses()
  @store.set(next.plan)
  make_room(next.plan)
  if next.turning is not none { @presses.set(next.turning) }
}

// They go before any plan is saved, so that they never take its room.
fn forget_presses() {
  if @presses.value is not none { @presses.set(none) }
}

// If a save has failed, this saves again with as many replaced plans as fit. Stet's slots may take
// a little of the room for themselves as they save, so that can take two tries.
fn make_room(open: Plan) {
  for _ in 0..2 {
    if not (@store.has_failed or @shelf.has_failed) { return }

    @shelf.read_again()
    fit = Fit.of(open, @replaced)
    if not fit.is_saved { return }

    save_with(open, @replaced, fit)
  }
}

// Opens another plan in place of this one. If there's no room to keep this one, it does nothing and
// returns false, unless it may be lost. The example can always be had again, so it isn't kept.
pub fn replace_with(other: Plan, may_lose: Bool) -> Bool {
  @draft = none
  before = copy @version
  current = before.plan
  if current == other { return true }

  forget_presses()
  @shelf.read_again()
  is_wanted = current != example.business_park()
  older = @replaced.filter(plan => plan != current)
  var plans = if is_wanted { [current] + older } else { older }
  var fit = Fit.of(other, plans)
  if is_wanted and fit.count == 0 {
    if not may_lose {
      if before.turning is not none { @presses.set(before.turning) }
      return false
    }

    (plans, fit) = (older, Fit.of(other, older))
  }

  @history.record(before)
  save_with(other, plans, fit)
  if fit.is_saved { make_room(other) }
  true
}

// Whether there's room to save an open plan, whether that takes more than the last, and how many
// replaced plans there's room for beside it. If it can't be saved, the last one stays in its place.
data Fit { is_saved: Bool, grows: Bool, count: Size }

fn Fit.of(open: Plan, plans: [Plan]) -> Fit {
  (size, last_size) = (quota.size_of(plan_key, json.encode(open)), quota.used_by(plan_key))
  empty_shelf = quota.size_of(shelf_key, "[]")

  // There's a comma before each but the first.
  sizes = List.filled_by(plans.size, i => Size(json.encode(plans[i]).utf16_size() + min(i, 1)))
  room = quota.room_for([plan_key, shelf_key], max(size, last_size) + empty_shelf + sizes.sum())
  is_saved = size + empty_shelf <= room
  left = room - empty_shelf - if is_saved { size } else { last_size }
  Fit { is_saved, grows: size > last_size, count: keeping.count_kept(sizes, left) }
}

// The open plan comes first, and then the replaced ones, newest first.
fn save_with(open: Plan, plans: List<Plan>, fit: Fit) {
  // Nothing is dropped for a plan that can't be saved anyway. A slot that fails to save says so,
  // and holds its value for the next try.
  count = if fit.is_saved { fit.count } else { min(plans.size, keeping.most_replaced) }
  kept: List<Plan> = copy plans[..count]

  // What gives up room has to be saved before what takes it.
  if not fit.grows { @store.set(open) }
  if kept != @replaced or @shelf.has_failed { @shelf.set(kept) }
  if fit.grows { @store.set(open) }

  if count < plans.size {
    titles = plans[count..].reversed().map(plan => "“{plan.title}”")
    verb = if titles.size == 1 { "is" } else { "are" }
    toasts.show(
      "To make room, {titles.join(", ")} {verb} no longer kept under New.",
      kind: :warning,
      duration: 20s,
    )
  }
}

pub fn preview(changed: Plan) {
  if changed != @plan { @draft = changed }
}

// Does the plan's sums at once, without saving it. A file can have so many crossing shapes that the
// tab has to be closed, and a plan that had been saved by then would hold up every later visit.
pub fn try_out(changed: Plan) {
  preview(changed)
  _ = @verdict
}

pub fn commit_preview() { commit(@plan) }
pub fn drop_preview() { @draft = none }

pub fn step_back() {
  var restored = copy @version
  if @history.undo(edit restored) { save(restored) }
}

pub fn step_forward() {
  var restored = copy @version
  if @history.redo(edit restored) { save(restored) }
}
