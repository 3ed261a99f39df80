// The plan that's open, which is saved in the browser, and all that follows from it.
import storage
import extra/undo
import ../rules/assessment { Assessment }
import ../rules/example
import ../rules/plan { Plan }

var history = undo.History<Plan>.new()

// What the plan would be if the drag in progress ended now. It's shown, but not saved.
var draft: Plan? = none

// Undoing past another tab's change would erase that tab's work.
live store = storage.slot("plan", example.business_park(), on.outside_change: {
  @history.clear()
  @draft = none
})

pub live saved = @store.value
pub live plan = @draft else @saved
live assessment = Assessment.of(@plan)
pub live review = @assessment.review
pub live found = @assessment.found
pub live verdict = @assessment.verdict
pub live is_unreadable = @store.is_unreadable
pub live can_undo = @history.can_undo()
pub live can_redo = @history.can_redo()

// Saves the plan, as one step for Undo.
pub fn commit(changed: Plan) {
  if changed != @saved {
    @history.record(@saved)
    @store.set(changed)
  }

  @draft = none
}

pub fn preview(changed: Plan) {
  if changed != @plan { @draft = changed }
}

pub fn commit_preview() { commit(@plan) }
pub fn drop_preview() { @draft = none }

pub fn step_back() {
  var restored = copy @saved
  if @history.undo(edit restored) { @store.set(restored) }
}

pub fn step_forward() {
  var restored = copy @saved
  if @history.redo(edit restored) { @store.set(restored) }
}
