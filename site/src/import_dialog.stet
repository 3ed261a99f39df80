// Shows what a file would do to the plan, before anything changes.
import widgets/dialog
import ./import_words
import ./opening
import ./rules/geojson { Feature }
import ./rules/importing { Choice, Refusal, Sorted, Way }
import ./rules/plan { Kind, Plan }
import ./state/document
import ./state/editor { Stage }
import ./words

pub data Chosen { name: Text, features: List<Feature> }

type Outcome = accepted(Plan) | refused(Refusal)

fn outcome_of(plan: Plan, file: Chosen, choice: Choice) -> Outcome {
  changed = importing.imported(plan, file.features, choice) catch refusal {
    return :refused(refusal)
  }

  :accepted(
    if choice.way == :new_plan { Plan { ..changed, title: title_from(file.name) } } else { changed }
  )
}

fn title_from(file_name: Str) -> Text {
  stem = file_name.cut_last('.').0
  if stem.is_blank() { file_name } else { stem }
}

pub view ImportDialog(file: Chosen, on.close) {
  var way = if document.saved.origin is none { Way.new_plan } else { Way.add }
  var other_kind: Kind? = none
  live choice = Choice { way: @way, other_kind: @other_kind }
  live sorted = Sorted.of(file.features, @choice)
  live outcome = outcome_of(document.saved, file, @choice)
  live kindless = Set.of(
    file.features.filter(it => it.kind is none and it.is_a_shape()).map(it => it.number)
  ).size
  live shapes = @sorted.taken.size.with_noun("shape", "shapes")

  fn accept() {
    :accepted(changed) = copy @outcome else return
    document.try_out(changed)
    stage: Stage = if @sorted.taken.any(it => it.kind.is_proposed) { :proposal } else { :existing }
    notice = "Imported {@shapes}."
    if @way == :new_plan {
      opening.open(changed, stage, notice: notice)
    } else {
      opening.present(changed, stage, notice)
      document.commit(changed)
    }

    on.close()
  }

  <dialog.Dialog class="import" aria-label="Import a file" on.close={on.close()}>
    <h2>"Import “{file.name}”"</h2>
    <fieldset aria-label="What to do with it">
      for option in Way.all {
        <label>
          <input type="radio" name="way" checked={@way == option} on.change={@way = option}/>
          {option.label}
        </label>
      }
      <small>{import_words.effect(@way)}</small>
    </fieldset>
    if @kindless > 0 {
      <label>
        "Kind for the {@kindless.with_noun("feature", "features")} with none"
        <select value={edit @other_kind}>
          <option value="">"Leave out"</option>
          for kind in Kind.all { <option value={kind.name}>{kind.label}</option> }
        </select>
      </label>
    }
    <div class="contents" role="group" aria-label="What's in the file" tabindex="0">
      <Contents sorted={@sorted} outcome={@outcome}/>
    </div>
    match @outcome {
      :refused(refusal) => <p class="alert danger" role="alert">
        {import_words.why_refused(refusal)}
      </p>
      :accepted(changed) => if changed.origin is some(origin) and origin != document.saved.origin {
        <p class="tie muted">"East 0, South 0 will be at {words.origin(origin)}."</p>
      }
    }
    <footer>
      <button on.click={on.close()}>"Cancel"</button>
      <button class="primary" disabled={@outcome is :refused(_)} on.click={accept()}>
        "Import {@shapes}"
      </button>
    </footer>
  </dialog.Dialog>
}

view Contents(sorted: Sorted, outcome: Outcome) {
  <dl class="working counts">
    for kind in Kind.all {
      count = sorted.taken.count(it => it.kind == kind)
      if count > 0 {
        <div>
          <dt><span class="swatch" data-kind={kind}></span>{kind.label}</dt>
          <dd>{count.with_commas()}</dd>
        </div>
      }
    }
  </dl>
  if outcome is :accepted(changed) {
    <ul class="blank-levels">
      for i, note in notes_on_levels(sorted, changed) key i { <li>{note}</li> }
    </ul>
  }
  if not sorted.left_out.is_empty() {
    <h3>"Left out"</h3>
    <ul class="left-out">
      for i, it in sorted.left_out key i { <li>{import_words.why_left_out(it)}</li> }
    </ul>
  }
}

// An area with no name of its own goes by the one that it will have in the plan.
fn notes_on_levels(sorted: Sorted, changed: Plan) -> List<Text> {
  added = changed.shapes[changed.shapes.size - sorted.taken.size..]
  List.filled_by(added.size, i => i).filter(i => added[i].kind == :area).filter_map(i => {
    import_words.about_levels(sorted.taken[i].feature, added[i].name)
  })
}
