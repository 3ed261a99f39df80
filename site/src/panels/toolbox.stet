// The tools that draw each kind of shape.
import ../rules/plan { Kind }
import ../state/editor { Stage }

pub view Toolbox() {
  <div class="segmented" role="group" aria-label="What to edit">
    for stage in Stage.all {
      <button aria-pressed={editor.stage == stage} on.click={editor.choose_stage(stage)}>
        {stage.label}
      </button>
    }
  </div>
  <div class="tools" role="group" aria-label="Tools">
    for kind in Kind.all.filter(kind => Stage.of(kind) == editor.stage) {
      <button
        aria-pressed={editor.tool == kind}
        on.click={editor.choose_tool(if editor.tool == kind { none } else { kind })}
      >
        <span class="swatch" data-kind={kind}></span>
        {kind.label}
      </button>
    }
  </div>
}
