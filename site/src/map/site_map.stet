// The map, which is panned and zoomed.
import extra/gestures
import extra/zoomable/buttons
import page
import ../state/camera
import ../state/document
import ./drawing { Drawing }
import ./key { Key, ScaleBar }

pub view SiteMap() {
  var pointers = gestures.Pointers.new()

  task fit_to_window {
    camera.show_all(document.plan)
    await page.watch_rect("#map", box => if box is some(rect) { camera.resize(rect.width, rect.height) })
  }

  <div class="map-frame">
    <svg
      id="map"
      role="application"
      aria-label="Site map"
      tabindex="0"
      on.pointerdown={@pointers.press(event)}
      on.pointermove={if @pointers.move(event) is some(motion) { camera.follow(motion) }}
      on.pointerup={@pointers.lift(event)}
      on.pointercancel={@pointers.cancel(event)}
      on.wheel.prevent={camera.follow(gestures.wheel(event, always_zooms: true))}
    >
      <g id="site" transform="translate({camera.placement.x} {camera.placement.y}) scale({1.0 / camera.pixel})">
        <Drawing plan={document.plan} review={document.review} found={document.found} pixel={camera.pixel}/>
      </g>
    </svg>
    <ScaleBar pixel={camera.pixel}/>
    <buttons.Buttons
      can_zoom_in={camera.can_zoom_in}
      can_zoom_out={camera.can_zoom_out}
      on.zoom={if value == 0.0 { camera.show_all(document.plan) } else { camera.zoom(value) }}
    />
  </div>
  <Key/>
}
