import ./sites { box, polder }
import ./survey { Survey }

// Besides each area's ditch, there's one that runs out of the west area, and a pond on the
// boundary.
fn ends_between(from: (Int, Int), to: (Int, Int)) -> Ends {
  drawn = polder([
    box(:existing_ditch, 50, 80, 54, 120),
    box(:existing_pond, 90, 50, 110, 60),
    each(box(:culvert, from.0, from.1, to.0, to.1), box(:culvert, to.0, to.1, from.0, from.1)),
  ])
  Pipe.of(drawn.shapes[6], Survey.of(drawn).patches).ends
}

test ends_between {
  (50, 12), (50, 30)   => :dry
  (50, 12), (52, 90)   => :in_one_area
  (50, 12), (100, 55)  => :in_one_area
  (50, 12), (52, 100)  => :in_one_area
  (50, 12), (150, 12)  => :across_a_boundary
  (50, 12), (52, 110)  => :across_a_boundary
  (150, 12), (52, 100) => :across_a_boundary
  (52, 100), (52, 110) => :outside_the_areas
  (52, 105), (52, 110) => :outside_the_areas
}
