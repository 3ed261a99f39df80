import ./edits
import ./plan { Kind, Levels, Rules, Shape, Tenths }
import ./review { Review }
import ./sites { Sketch, box, east, placed, polder, polygon, west }

// The west area's new banks with room and without, which have to be the same whichever way the site
// faces. Turning it moves each corner by up to 0.7 mm.
fn banks(drawn: Plan) -> (Tenths, Tenths) {
  faced = [0.0, 0.003, 31.7, 90.0, 180.0, 224.9].map(degrees => {
    measured = Review.of(sites.turned(drawn, degrees)).accounts[west].measured
    (measured.banks_dug, measured.banks_without_room)
  })

  expect faced.all(lengths => lengths == faced[0])
  faced[0]
}

// A connected pond with 80 m of bank, whose east side is at x = 40.
fn with_pond(more: [Sketch]) -> Plan {
  polder([box(:pond, 20, 40, 40, 60), box(:culvert, 30, 50, 30, 12)] + more)
}

test "anything but grass takes a bank's room, however thin it is" {
  kind = each<Kind>(:paving, :building, :existing_paving, :existing_roof, :existing_pond, :pond)
  expect banks(with_pond([placed(kind, 41.0, 45.0, 0.01, 10.0)])) == (70, 10)
  expect banks(with_pond([placed(kind, 42.4, 45.0, 0.01, 10.0)])) == (80, 0)
}

test "a bank may be 2 mm short of its width, and not 3 mm" {
  (left, with_room) = each((42.398, 80), (42.397, 70))
  drawn = with_pond([placed(:paving, left, 45.0, 10.0, 10.0)])
  expect Review.of(drawn).accounts[west].measured.banks_dug == Tenths(with_room)
}

test "only the stretch that a slanting wall comes too near to is without room" {
  wall = polygon(:paving, [(41.0, 40.0), (50.0, 40.0), (50.0, 60.0), (45.0, 60.0)])
  expect banks(with_pond([wall])) == (73, 7)
}

test "what lies off a pond's corner takes no room" {
  expect banks(with_pond([placed(:paving, 40.1, 60.1, 5.0, 5.0)])) == (80, 0)
}

test "two banks may face each other over the same grass" {
  pipe = box(:culvert, 30, 50, 45, 50)
  expect banks(with_pond([placed(:pond, 42.4, 40.0, 10.0, 20.0), pipe])) == (140, 0)
  expect banks(with_pond([placed(:pond, 42.3, 40.0, 10.0, 20.0), pipe])) == (100, 40)
}

test "thin channels only have room round their outside" {
  channels = List.filled_by(50, i => placed(:pond, 10.0 + 0.2 * F64(i), 14.0, 0.1, 10.0))
  expect banks(polder(channels)) == (25, 980)
}

test "ground that the plan fills is room for a bank" {
  beside = box(:existing_pond, 41, 45, 43, 55)
  expect banks(with_pond([beside, box(:fill, 41, 44, 44, 56)])) == (80, 0)
}

test "a bank may reach into the next area, at its own height, but not outside them all" {
  drawn = polder([box(:pond, 89, 89, 99, 99), box(:culvert, 90, 90, 90, 12)])
  high = Levels { bank_height: 10 }
  expect banks(edits.with_shape(drawn, Shape { ..drawn.shapes[east], levels: high })) == (30, 10)

  low = Levels { bank_height: 0.3 }
  expect banks(edits.with_shape(drawn, Shape { ..drawn.shapes[west], levels: low })) == (40, 0)
}

test "a crack between two areas is no room for a bank" {
  drawn = polder([box(:pond, 89, 50, 99, 60), box(:culvert, 90, 55, 90, 12)])
  expect banks(edits.with_shape(drawn, edits.moved(drawn.shapes[east], 10, 0))) == (30, 10)
}

test "an upright bank needs no room, and isolated water has no banks of either kind" {
  cramped = with_pond([placed(:paving, 40.1, 45.0, 10.0, 10.0)])
  expect banks(Plan { ..cramped, rules: Rules { new_slope: 0 } }) == (80, 0)
  expect banks(edits.without(cramped, 5)) == (0, 0)
}

test "a dam keeps the half with more bank, and of two equal ones, the half with more room" {
  // Neither end of the ditch has a bank.
  ponds = [
    box(:existing_paving, 96, 10, 100, 14), box(:fill, 46, 5, 50, 20), box(:pond, 20, 14, 30, 34),
    box(:pond, 60, 14, 70, 34),
  ]
  wall = each(box(:existing_paving, 31, 20, 35, 30), box(:existing_paving, 71, 20, 75, 30))
  drawn = polder(ponds + [wall])
  expect banks(each(drawn, sites.redrawn(drawn, (x, y) => (-x, y)))) == (50, 0)

  quay = [box(:existing_paving, 30, 20, 35, 22), box(:existing_paving, 71, 20, 75, 30)]
  expect banks(polder(ponds + quay[..])) == (40, 10)
}
