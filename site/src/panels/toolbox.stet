// The left column: the tools, and under them the selected shape or a list of them all.
import widgets/tabs
import ../rules/plan { Kind }
import ../state/document
import ../state/editor { Stage }
import ./inspector { Inspector }
import ./rules_form { RulesForm }

pub view Toolbox() {
  <tabs.Tabs
    id="stage"
    aria-label="What to edit"
    items={Stage.all}
    selected={editor.stage}
    on.select={editor.choose_stage(value)}
  >
    view label(stage) { {stage.label} }
  </tabs.Tabs>
  <tabs.Panel id="stage" class="toolbox">
    if editor.stage == :rules {
      <RulesForm/>
    } else {
      <Tools/>
      if editor.selected is some(shape) {
        <Inspector key={shape.id} shape={shape}/>
      } else {
        <ShapeList/>
      }
    }
  </tabs.Panel>
}

view Tools() {
  <div class="tools" role="group" aria-label="Tools">
    for kind in Kind.all.filter(kind => Stage.of(kind) == editor.stage) {
      <button
        aria-pressed={editor.tool == kind}
        on.click={editor.choose_tool(if editor.tool == kind { none } else { kind })}
      >
        <span class="swatch" data-kind={kind}></span>
        {kind.label}
      </button>
    }
  </div>
}

view ShapeList() {
  live shapes = document.plan.shapes.filter(shape => Stage.of(shape.kind) == editor.stage)

  <div class="shapes">
    <h2>"On the map"</h2>
    if @shapes.is_empty() {
      <p class="muted">"Nothing yet. Pick a tool above, and draw on the map."</p>
    }
    <ul>
      for shape in @shapes {
        <li>
          <button class="plain" on.click={editor.go_to(shape.id)}>
            <span class="swatch" data-kind={shape.kind}></span>
            {shape.name}
          </button>
        </li>
      }
    </ul>
  </div>
}
