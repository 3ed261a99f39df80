// The site, as SVG whose unit is a millimeter. The map and the balance sheet both draw it.
import ../rules/findings { Finding }
import ../rules/geometry { Bounds }
import ../rules/mowing { Obstruction }
import ../rules/plan { Plan }
import ../rules/review { Review }
import ../words
import ./labels { Labels }
import ./paths { Bank, Paint }

// `pixel` is how many millimeters one pixel covers, which keeps text the same size at any zoom.
// If there's a `frame`, the areas are named inside it.
pub view Drawing(plan: Plan, review: Review, found: [Finding], pixel: F64, frame: Bounds? = none) {
  live painted = paths.painted(review)
  live waters = review.survey.patches.filter(patch => patch.ground.after.is_water())
  live banks = paths.by_bank(plan, @waters)
  live ponds_in_strips =
    found.filter_map(finding => if finding is :strip_cut(it) { some(it) } else { none })
  live mown = paths.by_bank(plan, mowing.mown(review.survey, @ponds_in_strips))
  live blocked =
    found.filter_map(finding => if finding is :strip_blocked(it) { some(it) } else { none })

  <g class="drawing">
    <Patterns/>
    for i, area in plan.areas() {
      <path class="area tint-{i % 4}" d={paths.inside(area, review)}/>
    }
    <clipPath id="areas">
      for area in plan.areas() { <path d={paths.inside(area, review)}/> }
    </clipPath>
    for area in Set.of(@mown.keys().filter_map(bank => bank.area)).keys() {
      <clipPath id="area-{area}"><path d={paths.ground_of(area, review)}/></clipPath>
    }
    <Surrounds class="bank" water={@banks} beyond_bank={0}/>
    <Surfaces painted={@painted} paints={[:filled, :paving, :repaved, :new_paving, :permeable]}/>
    <Surrounds class="strip" water={@mown} beyond_bank={mowing.strip_width(plan)}/>
    <Surfaces
      painted={@painted}
      paints={[:water, :dug, :stranded, :roof, :rebuilt, :new_roof, :green_roof]}
    />

    <clipPath id="obstacles">
      for obstruction in @blocked key (obstruction.obstacle, obstruction.ditch) {
        obstacle = plan.shape(obstruction.obstacle) else continue
        <path d={paths.inside(obstacle, review)}/>
      }
    </clipPath>
    <Surrounds class="blocked" water={@mown} beyond_bank={mowing.strip_width(plan)}/>

    <Outlines plan={plan} pixel={pixel}/>
    <Labels plan={plan} review={review} pixel={pixel} frame={frame}/>
    for obstruction in @blocked key (obstruction.obstacle, obstruction.ditch) {
      <Gap obstruction={obstruction} pixel={pixel}/>
    }
  </g>
}

view Patterns() {
  <defs>
    <pattern
      id="stranded"
      class="hatch"
      width="2400"
      height="2400"
      patternUnits="userSpaceOnUse"
      patternTransform="rotate(45)"
    >
      <rect width="2400" height="2400"/>
      <rect width="800" height="2400"/>
    </pattern>
    <pattern
      id="green-roof"
      width="1500"
      height="1500"
      patternUnits="userSpaceOnUse"
      patternTransform="rotate(-45)"
    >
      <rect width="1050" height="1500"/>
    </pattern>
    <pattern id="permeable" width="1500" height="1500" patternUnits="userSpaceOnUse">
      <rect width="1000" height="1000"/>
    </pattern>
  </defs>
}

view Surfaces(painted: Map<Paint, Text>, paints: [Paint]) {
  for paint in paints {
    path = painted.get(paint) else continue
    <path class="surface" data-paint={paint} d={path}/>
  }
}

// All the ground that's within a distance of the top of the water's banks.
view Surrounds(water: Map<Bank, Text>, beyond_bank: Int, ...g) {
  <g ...>
    for bank, path in water {
      width = 2 * (bank.width + beyond_bank)
      if bank.area is some(area) {
        <path d={path} stroke-width={width} clip-path="url(#area-{area})"/>
      } else {
        <path d={path} stroke-width={width}/>
      }
    }
  </g>
}

view Outlines(plan: Plan, pixel: F64) {
  for shape in plan.shapes {
    if shape.kind.is_culvert() {
      <g class="culvert" data-kind={shape.kind}>
        <path d={paths.open(shape.corners)}/>
        for i, end in shape.corners key i { <circle cx={end.x} cy={end.y} r={3.0 * pixel}/> }
      </g>
    } else {
      <path class="outline" data-kind={shape.kind} d={paths.outline(shape)}/>
    }
  }
}

view Gap(obstruction: Obstruction, pixel: F64) {
  middle = obstruction.gap.point_at(0.5)

  <g class="gap">
    <path d={paths.open([obstruction.gap.from, obstruction.gap.to])}/>
    <text transform="translate({middle.x} {middle.y}) scale({pixel})" x="7" y="4">
      "{words.clear_width(obstruction.clear_width)} clear"
    </text>
  </g>
}
