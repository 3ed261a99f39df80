// The map that the plan is drawn on.
import page
import extra/gestures
import extra/zoomable/buttons
import ../rules/plan { Plan }
import ../rules/review { Review }
import ../state/camera
import ../state/document
import ../state/editor
import ../state/pointer
import ./drawing { Drawing }
import ./key { Key, ScaleBar }
import ./overlay { Overlay }

pub view SiteMap() {
  task fit_to_window {
    await page.watch_rect("#map", box => if box is some(rect) {
      camera.resize(rect.width, rect.height)
    })
  }

  <Hint/>
  <div class="map-frame">
    <svg
      id="map"
      class.has-tool={editor.tool is not none}
      role="application"
      aria-label="Site map"
      tabindex="0"
      on.pointerdown={pointer.press(event)}
      on.pointermove={pointer.move(event)}
      on.pointerup={pointer.lift(event)}
      on.pointercancel={pointer.cancel(event)}
      on.pointerleave={pointer.leave()}
      on.wheel.prevent={camera.follow(gestures.wheel(event, always_zooms: true))}
      on.keydown={pan_by_key(event)}
      on.keydown.enter={
        if editor.sketch.is_empty() { editor.add_in_middle() } else { editor.finish_sketch() }
      }
    >
      <g
        id="site"
        transform="translate({camera.placement.x} {camera.placement.y}) scale({1.0 / camera.pixel})"
      >
        match editor.stage {
          :proposal | :rules => <Drawing
            plan={document.plan}
            review={document.review}
            found={document.found}
            pixel={camera.pixel}
          />
          :existing => <SiteToday/>
        }
        <Overlay/>
      </g>
    </svg>
    <ScaleBar pixel={camera.pixel}/>
    <buttons.Buttons
      can_zoom_in={camera.can_zoom_in}
      can_zoom_out={camera.can_zoom_out}
      on.zoom={if value == 0.0 { camera.show_all() } else { camera.zoom(value) }}
    />
  </div>
  <Key/>
}

// While a shape is selected, the arrows move that instead.
fn pan_by_key(event: KeyEvent) {
  if editor.selected is not none or event.alt or event.ctrl or event.meta { return }

  match event.key {
    "ArrowLeft" => camera.pan(-1.0, 0.0)
    "ArrowRight" => camera.pan(1.0, 0.0)
    "ArrowUp" => camera.pan(0.0, -1.0)
    "ArrowDown" => camera.pan(0.0, 1.0)
    else => return
  }

  event.prevent_default()
}

view SiteToday() {
  live today = Plan {
    ..document.plan,
    shapes: document.plan.shapes.filter(shape => not shape.kind.is_proposed),
  }

  live review = Review.of(@today)

  <Drawing plan={@today} review={@review} found={[]} pixel={camera.pixel}/>
}

view Hint() {
  <div class="hint">
    <span>{hint()}</span>
    if editor.can_finish {
      <button class="small primary" on.click={editor.finish_sketch()}>"Finish"</button>
    } else if editor.tool is not none and editor.sketch.is_empty() {
      <button class="small" on.click={editor.add_in_middle()}>"Place one"</button>
    }
  </div>
}

fn hint() -> Str {
  if editor.tool is some(kind) {
    if kind.is_culvert() {
      return "Drag from one water to the other. Both ends have to lie in water."
    }

    if editor.sketch.is_empty() {
      return "Drag a rectangle, or click out the corners one by one."
    }

    return "Click the next corner, or the first one to finish. Undo takes one back."
  }

  match editor.selected?.kind {
    some(:culvert | :existing_culvert) => "Drag the culvert, or either of its ends."
    some(_) =>
      "Drag a corner to move it, or a side's dot to add one. Double-click a corner to remove it."
    none if editor.stage == :existing =>
      "This is the site as it is today. Click a shape to change it."
    none if editor.stage == :rules => "Enter your board's numbers. The balance follows."
    none => "Drag a proposed shape, or pick a tool to draw one. The balance follows."
  }
}
