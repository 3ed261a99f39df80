import ./sites { Sketch, at, site }

type Step = Int where 0 <= it <= 2
type Spot = (Step, Step)

fn at_spot(spot: Spot) -> Point { at(10 * spot.0, 10 * spot.1) }

// The plan after the first corner of its first shape is chosen, and typed to each point in turn.
fn typed(plan: Plan, stops: [Point]) -> Plan? {
  var changed = plan, chosen = ChosenCorner.of(plan, plan.shapes[0], 0)
  for stop in stops {
    chosen = chosen.renewed(changed, changed.shapes[0])
    changed = try chosen.move_to(changed, changed.shapes[0], stop)
  }

  changed
}

// The first area has ground wherever its corner goes. The others are often flattened on the way.
test "where a typed corner stops on its way makes no difference to any other area" (
  from: Spot,
  stops: List<Spot>,
  to: Spot,
  others: [[Spot; 3]; 3],
) {
  (first, second, hole) = (others[0].map(at_spot), others[1].map(at_spot), others[2].map(at_spot))
  drawn = site([
    Sketch { kind: :area, corners: [at_spot(from), at(90, 80), at(80, 90)] },
    Sketch { kind: :area, corners: first },
    Sketch { kind: :area, corners: second + [at(-10, 5)], holes: [hole] },
    Sketch { kind: :building, corners: first },
  ])

  // One drag to the same point takes along just the corners that it started on.
  dragged = edits.with_corner_moved(drawn, drawn.shapes[0], at_spot(from), at_spot(to))
  for way in [[(to.0, from.1)][..], [(from.0, to.1)], stops] {
    expect typed(drawn, (way + [to]).map(at_spot)) == dragged
  }
}

test "an area that a plan file gives no size goes back to having none" {
  drawn = site([
    Sketch { kind: :area, corners: [at(10, 10), at(90, 80), at(80, 90)] },
    Sketch { kind: :area, corners: [at(20, 20), at(10, 10), at(0, 0)] },
  ])
  expect typed(drawn, [at(0, 10), at(10, 10)]) == drawn
}
