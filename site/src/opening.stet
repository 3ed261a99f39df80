// Opening another plan in place of this one, and what has to be asked first.
import fields
import extra/data_table { column }
import widgets/dialog
import widgets/toasts
import ./panels/number_field { Field }
import ./rules/plan { Plan, Rules, Tenths }
import ./state/camera
import ./state/document
import ./state/editor { Stage }

data Request { plan: Plan, stage: Stage, uses_its_rules: Bool = false }

type Question = whose_rules(Request)

var question: Question? = none

pub fn open(other: Plan, stage: Stage) {
  request = Request { plan: other, stage }
  if other.rules == document.saved.rules {
    go_ahead(request)
  } else {
    @question = :whose_rules(request)
  }
}

fn go_ahead(request: Request) {
  @question = none
  rules = if request.uses_its_rules { request.plan.rules } else { document.saved.rules }
  other = Plan { ..request.plan, rules }
  is_different = other != document.saved
  editor.choose_stage(request.stage)
  document.replace_with(other)
  camera.show_all()
  if is_different {
    toasts.show("Opened “{other.title}”. Undo brings back the plan you had.")
  }
}

pub view OpeningQuestion() {
  match @question {
    some(:whose_rules(request)) => <WhoseRules request={request}/>
    none => {}
  }
}

data Difference { key rule: Text, mine: Text, its: Text }
Difference is fields.Fields

// Every rule is named, so that one which is added can't be left out.
fn by_field(rules: Rules) -> List<(Field, Tenths)> {
  Rules {
    roof_ratio,
    green_roof_ratio,
    paving_ratio,
    permeable_ratio,
    fill_ratio,
    existing_slope,
    new_slope,
    strip_width,
  } = rules

  [
    (:roof_ratio, roof_ratio),
    (:paving_ratio, paving_ratio),
    (:fill_ratio, fill_ratio),
    (:green_roof_ratio, green_roof_ratio),
    (:permeable_ratio, permeable_ratio),
    (:existing_slope, existing_slope),
    (:new_slope, new_slope),
    (:strip_width, strip_width),
  ]
}

fn differences(mine: Rules, its: Rules) -> List<Difference> {
  its_values = by_field(its)
  var found = List<Difference>()
  for i, (field, value) in by_field(mine) {
    other = its_values[i].1
    if other != value {
      found.push(Difference { rule: field.label, mine: "{value}", its: "{other}" })
    }
  }

  found
}

view WhoseRules(request: Request) {
  live columns = [
    column("rule", "Rule", sortable: false),
    column("mine", "Mine", sortable: false, numeric: true),
    column("its", "Its", sortable: false, numeric: true),
  ]
  live rows = differences(document.saved.rules, request.plan.rules)
  live table = data_table.table(@rows, row => row.rule, @columns)

  <dialog.AlertDialog class="question" aria-label="Whose rules?" on.close={@question = none}>
    <h2>"“{request.plan.title}” has other rules"</h2>
    <data_table.Table
      table={@table}
      label="Rules that differ"
      empty="No rule differs now."
      cards={false}
    />
    <p class="muted">
      "Either way it keeps its own levels, and Undo brings back the plan you have."
    </p>
    <footer>
      <button on.click={@question = none}>"Cancel"</button>
      <button on.click={go_ahead(Request { ..request, uses_its_rules: true })}>
        "Use its rules"
      </button>
      <button class="primary" autofocus on.click={go_ahead(request)}>"Keep my rules"</button>
    </footer>
  </dialog.AlertDialog>
}
