// The plan that's open, which is saved in the browser, and all that follows from it.
import storage
import extra/undo
import ../rules/assessment { Assessment }
import ../rules/edits { Turning }
import ../rules/example
import ../rules/plan { Plan, Shape }

// A plan, and the presses of Turn that it has had since any other edit.
data Version { plan: Plan, turning: Turning? }

var history = undo.History<Version>.new()

// What the plan would be if the drag in progress ended now. It's shown, but not saved.
var draft: Plan? = none

// Undoing past another tab's change would erase that tab's work.
live store = storage.slot("plan", example.business_park(), on.outside_change: {
  @history.clear()
  @draft = none
})

// A reload is no edit, so the presses are saved too, if there's room.
live presses = storage.slot<Turning?>("turning", none, shows_notice: false)

// Undo doesn't outlast the tab, so the last few plans that were replaced are saved too, newest
// first.
const max_replaced = 10
live shelf = storage.slot("replaced plans", List<Plan>())

pub live replaced = @shelf.value
pub live saved = @store.value
pub live plan = @draft else @saved
live version = Version { plan: @saved, turning: @presses.value }
live assessment = Assessment.of(@plan)
pub live review = @assessment.review
pub live found = @assessment.found
pub live verdict = @assessment.verdict
pub live is_unreadable = @store.is_unreadable
pub live can_undo = @history.can_undo()
pub live can_redo = @history.can_redo()

// Saves the plan, as one step for Undo.
pub fn commit(changed: Plan) { advance(Version { plan: changed, turning: none }) }

pub fn turn(shape: Shape, degrees: Int) {
  turning = Turning.of(shape, degrees, @presses.value)
  advance(Version { plan: edits.with_shape(@saved, turning.shape()), turning })
}

fn advance(next: Version) {
  if next.plan != @saved {
    @history.record(@version)
    save(next)
  } else if next.turning is not none {
    // A press counts even if the shape is too large to lie at that angle.
    @presses.set(next.turning)
  }

  @draft = none
}

fn save(next: Version) {
  if @presses.value is not none { @presses.set(none) }
  @store.set(next.plan)
  if next.turning is not none { @presses.set(next.turning) }
}

// Opens another plan in place of this one. The example can always be had again, so it isn't kept.
pub fn replace_with(other: Plan) {
  current = copy @saved
  if current != other and current != example.business_park() {
    @shelf.change(plans => {
      plans.retain(kept => kept != current)
      plans.insert(0, current)
      plans.truncate(max_replaced)
    })
  }

  commit(other)
}

pub fn preview(changed: Plan) {
  if changed != @plan { @draft = changed }
}

// Does the plan's sums at once, without saving it. A file can have so many crossing shapes that the
// tab has to be closed, and a plan that had been saved by then would hold up every later visit.
pub fn try_out(changed: Plan) {
  preview(changed)
  _ = @verdict
}

pub fn commit_preview() { commit(@plan) }
pub fn drop_preview() { @draft = none }

pub fn step_back() {
  var restored = copy @version
  if @history.undo(edit restored) { save(restored) }
}

pub fn step_forward() {
  var restored = copy @version
  if @history.redo(edit restored) { save(restored) }
}
