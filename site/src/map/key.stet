// What the map's colors and distances mean.
import ../rules/geometry
import ./paths { Paint }

pub view Key() {
  <ul class="key" aria-label="Key to the map">
    for paint in Paint.all {
      <li><span class="swatch" data-paint={paint}></span>{paint.label}</li>
    }
    <li><span class="swatch" data-paint="bank"></span>"Bank"</li>
    <li><span class="swatch" data-paint="strip"></span>"Mowing strip"</li>
  </ul>
}

pub view ScaleBar(pixel: F64) {
  meters = round_length(pixel)

  <div class="scale-bar" style.width="{F64(meters * geometry.meter) / pixel}px">"{meters} m"</div>
}

// The longest round number of meters that fits in 120 pixels.
pub fn round_length(pixel: F64) -> Int {
  lengths = [1, 2, 5, 10, 20, 50, 100, 200, 500, 1000]
  lengths.last_where(meters => F64(meters * geometry.meter) <= 120.0 * pixel) else 1
}
