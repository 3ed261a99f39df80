// A sketch of a ditch with an old bank on the left and a new one on the right, to show what the
// numbers mean. Widths are to scale with each other, and so are heights.
import ../rules/plan { Levels, Rules }

// In the sketch's own units.
const width = 240.0
const ground_y = 16.0
const water_y = 42.0
const bed_y = 55.0
const bottom_y = 62.0

pub view CrossSection(rules: Rules, levels: Levels) {
  height = F64(levels.bank_height)
  (old_bank, new_bank) = (F64(rules.existing_slope) * height, F64(rules.new_slope) * height)
  margin = max(F64(rules.strip_width), 1.0)

  // The banks carry on under the water, to a bed that's two meters wide.
  scale = width / (2.0 * margin + 1.5 * (old_bank + new_bank) + 2.0)
  channel = Channel { edge: margin * scale, old_bank: old_bank * scale, new_bank: new_bank * scale }
  risen_y = water_y - (water_y - ground_y) * F64(levels.usable_rise()) / height
  strip = F64(rules.strip_width) * scale

  <svg
    class="cross-section"
    viewBox="0 0 {width} {bottom_y}"
    role="img"
    aria-label="Cross-section of a ditch"
  >
    <path class="soil" d="M0 {ground_y}H{width}V{bottom_y}H0Z {channel.between(ground_y, bed_y)}"/>
    <path class="water" d={channel.between(water_y, bed_y)}/>
    <path class="storage" d={channel.between(risen_y, water_y)}/>
    <path class="strips" d="M0 {ground_y}h{strip}M{width} {ground_y}h{-strip}"/>
    <text x="2" y="10">"strip"</text>
    <text x={width / 2.0} y="10" text-anchor="middle">"stores {levels.usable_rise()} m"</text>
    <text x={width - 2.0} y="10" text-anchor="end">"strip"</text>
    <text class="slope" x="5" y="48">"old, 1 in {rules.existing_slope}"</text>
    <text class="slope" x={width - 5.0} y="48" text-anchor="end">
      "new, 1 in {rules.new_slope}"
    </text>
  </svg>
}

// `edge` is the distance from each side of the sketch to the top of the bank there.
data Channel { edge: F64, old_bank: F64, new_bank: F64 }

fn Channel.between(self, upper_y: F64, lower_y: F64) -> Text {
  ((upper_left, upper_right), (lower_left, lower_right)) = (@sides_at(upper_y), @sides_at(lower_y))
  "M{upper_left} {upper_y}H{upper_right}L{lower_right} {lower_y}H{lower_left}Z"
}

fn Channel.sides_at(self, y: F64) -> (F64, F64) {
  descent = (y - ground_y) / (water_y - ground_y)
  (@edge + @old_bank * descent, width - @edge - @new_bank * descent)
}
