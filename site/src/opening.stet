// Opening another plan in place of this one, and what has to be asked first.
import fields
import extra/data_table { column }
import widgets/dialog
import widgets/toasts
import ./panels/number_field { Field }
import ./rules/plan { Plan, Rules, Tenths }
import ./state/camera
import ./state/document
import ./state/editor { Stage }

data Request {
  plan: Plan,
  stage: Stage,
  notice: Text? = none,
  uses_its_rules: Bool = false,
  may_lose: Bool = false,
}

type Question = whose_rules(Request) | may_lose(Request)

var question: Question? = none

// The notice is shown once the plan is open, in place of the usual one.
pub fn open(other: Plan, stage: Stage, notice: Text? = none) {
  request = Request { plan: other, stage, notice }
  if other.rules == document.saved.rules {
    go_ahead(request)
  } else {
    @question = :whose_rules(request)
  }
}

fn go_ahead(request: Request) {
  rules = if request.uses_its_rules { request.plan.rules } else { document.saved.rules }
  other = Plan { ..request.plan, rules }
  is_different = other != document.saved
  if not document.replace_with(other, request.may_lose) {
    @question = :may_lose(request)
    return
  }

  @question = none
  usual: Text? = if is_different { "Opened “{other.title}”." } else { none }
  present(other, request.stage, if request.notice is none { usual } else { request.notice })
}

// Shows the whole of a plan that's opened or imported into, and says what was done.
pub fn present(plan: Plan, stage: Stage, notice: Text?) {
  editor.choose_stage(stage)
  camera.frame(plan.bounds())
  if notice is some(done) { toasts.show("{done} Undo brings back the plan you had.") }
}

pub view OpeningQuestion() {
  match @question {
    some(:whose_rules(request)) => <WhoseRules request={request}/>
    some(:may_lose(request)) => <MayLose request={request}/>
    none => {}
  }
}

view MayLose(request: Request) {
  <dialog.AlertDialog class="question" aria-label="Replace this plan?" on.close={@question = none}>
    <h2>"“{document.saved.title}” can't be kept"</h2>
    <p>
      "This browser has no room to keep it under New, even without the older plans. "
      "If you replace it, it's gone after a reload. To keep it in a file, cancel and choose Download."
    </p>
    <footer>
      <button autofocus on.click={@question = none}>"Cancel"</button>
      <button class="danger" on.click={go_ahead(Request { ..request, may_lose: true })}>
        "Replace it anyway"
      </button>
    </footer>
  </dialog.AlertDialog>
}

data Difference { key rule: Text, mine: Text, its: Text }
Difference is fields.Fields

// Every rule is named, so that one which is added can't be left out.
fn by_field(rules: Rules) -> List<(Field, Tenths)> {
  Rules {
    roof_ratio,
    green_roof_ratio,
    paving_ratio,
    permeable_ratio,
    fill_ratio,
    existing_slope,
    new_slope,
    strip_width,
  } = rules

  [
    (:roof_ratio, roof_ratio),
    (:paving_ratio, paving_ratio),
    (:fill_ratio, fill_ratio),
    (:green_roof_ratio, green_roof_ratio),
    (:permeable_ratio, permeable_ratio),
    (:existing_slope, existing_slope),
    (:new_slope, new_slope),
    (:strip_width, strip_width),
  ]
}

fn differences(mine: Rules, its: Rules) -> List<Difference> {
  its_values = by_field(its)
  var found = List<Difference>()
  for i, (field, value) in by_field(mine) {
    other = its_values[i].1
    if other != value {
      found.push(Difference { rule: field.label, mine: "{value}", its: "{other}" })
    }
  }

  found
}

view WhoseRules(request: Request) {
  live columns = [
    column("rule", "Rule", sortable: false),
    column("mine", "Mine", sortable: false, numeric: true),
    column("its", "Its", sortable: false, numeric: true),
  ]
  live rows = differences(document.saved.rules, request.plan.rules)
  live table = data_table.table(@rows, row => row.rule, @columns)

  <dialog.AlertDialog class="question" aria-label="Whose rules?" on.close={@question = none}>
    <h2>"“{request.plan.title}” has other rules"</h2>
    <data_table.Table
      table={@table}
      label="Rules that differ"
      empty="No rule differs now."
      cards={false}
    />
    <p class="muted">
      "Either way it keeps its own levels, and Undo brings back the plan you have."
    </p>
    <footer>
      <button on.click={@question = none}>"Cancel"</button>
      <button on.click={go_ahead(Request { ..request, uses_its_rules: true })}>
        "Use its rules"
      </button>
      <button class="primary" autofocus on.click={go_ahead(request)}>"Keep my rules"</button>
    </footer>
  </dialog.AlertDialog>
}
