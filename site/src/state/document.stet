// The plan that's open, with its Undo and its draft, and all that follows from it.
import extra/undo
import ../rules/assessment { Assessment }
import ../rules/edits { Turning }
import ../rules/plan { Plan }
import ./presses
import ./saving

// A plan, and the presses of Turn that it has had since any other edit.
data Version { plan: Plan, turning: Turning? }

var history = undo.History<Version>.new()

// What the plan would be if the drag in progress ended now. It's shown, but not saved.
var draft: Plan? = none

// Undoing past another tab's change would erase that tab's work.
live plans = saving.saved_plans(on.outside_change: {
  @history.clear()
  @draft = none
})

pub live saved = @plans.open
pub live is_unreadable = @plans.is_unreadable

// Undo doesn't outlast the tab, so the last few plans that were replaced are saved too, newest
// first.
pub live replaced = @plans.replaced

pub live plan = @draft else @saved
live assessment = Assessment.of(@plan)
pub live review = @assessment.review
pub live found = @assessment.found
pub live verdict = @assessment.verdict

live version = Version { plan: @saved, turning: presses.so_far }
pub live can_undo = @history.can_undo()
pub live can_redo = @history.can_redo()

// Saves the plan, as one step for Undo. Only a press of Turn passes `turning`, and that counts even
// if it leaves the plan as it was, since a shape can be too large to lie at some angles.
pub fn commit(changed: Plan, turning: Turning? = none) {
  if changed != @saved {
    @history.record(@version)
    @plans.save(changed)
  }

  presses.keep(turning)
  @draft = none
}

// Opens another plan in place of this one. If there's no room to keep this one, it does nothing and
// returns false, unless it may be lost.
pub fn replace_with(other: Plan, may_lose: Bool) -> Bool {
  @draft = none
  if other == @saved { return true }

  shelving = @plans.shelving_for(other, may_lose) else return false
  @history.record(@version)
  @plans.save(other, shelving: shelving)
  true
}

pub fn preview(changed: Plan) {
  if changed != @plan { @draft = changed }
}

// Does the plan's sums at once, without saving it. A file can have so many crossing shapes that the
// tab has to be closed, and a plan that had been saved by then would hold up every later visit.
pub fn try_out(changed: Plan) {
  preview(changed)
  _ = @verdict
}

pub fn commit_preview() { commit(@plan) }
pub fn drop_preview() { @draft = none }

pub fn step_back() {
  var restored = copy @version
  if @history.undo(edit restored) { restore(restored) }
}

pub fn step_forward() {
  var restored = copy @version
  if @history.redo(edit restored) { restore(restored) }
}

fn restore(restored: Version) {
  @plans.save(restored.plan)
  presses.keep(restored.turning)
}
