// The plan that's open, which is saved in the browser, and all that follows from it.
import storage
import extra/undo
import ../rules/assessment { Assessment }
import ../rules/example
import ../rules/plan { Plan }

var history = undo.History<Plan>.new()

// What the plan would be if the drag in progress ended now. It's shown, but not saved.
var draft: Plan? = none

// Undoing past another tab's change would erase that tab's work.
live store = storage.slot("plan", example.business_park(), on.outside_change: {
  @history.clear()
  @draft = none
})

// Undo doesn't outlast the tab, so the last few plans that were replaced are saved too, newest
// first.
const max_replaced = 10
live shelf = storage.slot("replaced plans", List<Plan>())

pub live replaced = @shelf.value
pub live saved = @store.value
pub live plan = @draft else @saved
live assessment = Assessment.of(@plan)
pub live review = @assessment.review
pub live found = @assessment.found
pub live verdict = @assessment.verdict
pub live is_unreadable = @store.is_unreadable
pub live can_undo = @history.can_undo()
pub live can_redo = @history.can_redo()

// Saves the plan, as one step for Undo.
pub fn commit(changed: Plan) {
  if changed != @saved {
    @history.record(@saved)
    @store.set(changed)
  }

  @draft = none
}

// Opens another plan in place of this one. The example can always be had again, so it isn't kept.
pub fn replace_with(other: Plan) {
  current = copy @saved
  if current != other and current != example.business_park() {
    @shelf.change(plans => {
      plans.retain(kept => kept != current)
      plans.insert(0, current)
      plans.truncate(max_replaced)
    })
  }

  commit(other)
}

pub fn preview(changed: Plan) {
  if changed != @plan { @draft = changed }
}

// Does the plan's sums at once, without saving it. A file can have so many crossing shapes that the
// tab has to be closed, and a plan that had been saved by then would hold up every later visit.
pub fn try_out(changed: Plan) {
  preview(changed)
  _ = @verdict
}

pub fn commit_preview() { commit(@plan) }
pub fn drop_preview() { @draft = none }

pub fn step_back() {
  var restored = copy @saved
  if @history.undo(edit restored) { @store.set(restored) }
}

pub fn step_forward() {
  var restored = copy @saved
  if @history.redo(edit restored) { @store.set(restored) }
}
