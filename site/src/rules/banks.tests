// The lengths of the banks, on sites whose sides aren't quite square to the map.
import ./edits
import ./plan { Kind, Plan, Tenths }
import ./review { Review }
import ./sites { Sketch, box, polder, polygon, site }

data Banks { new: Tenths, lost: Tenths }

// There's an entry for each area.
fn banks(plan: Plan) -> List<Banks> {
  Review.of(plan).accounts
    .map(account => Banks { new: account.measured.banks_dug, lost: account.measured.banks_lost })
}

// What Turn left and then Turn right do to a shape, if there's another edit between them.
fn turned_and_back(plan: Plan, id: Int) -> Plan {
  edits.with_shape(plan, edits.turned(edits.turned(plan.shapes[id], -5.0), 5.0))
}

fn east_for_south(plan: Plan) -> Plan { sites.redrawn(plan, (x, y) => (y, x)) }

test "a ditch that's turned and turned back keeps its banks, and its area stays short" {
  drawn = site([
    box(:area, 0, 0, 200, 140),
    box(:existing_ditch, 30, 0, 34, 140),
    box(:ditch, 20, 40, 110, 45),
    box(:building, 60, 70, 140, 113),
  ])
  expect banks(drawn) == [Banks { new: 182, lost: 10 }]
  expect Review.of(drawn).accounts[0].balance.shortfall() == 6.4

  turned = turned_and_back(drawn, 2)
  expect banks(turned) == banks(drawn)
  expect 6.2 <= Review.of(turned).accounts[0].balance.shortfall() <= 6.6
}

test "a turned ditch's banks stay in their own area" {
  drawn = site([
    box(:area, 0, 0, 100, 140),
    box(:area, 100, 0, 200, 140),
    box(:existing_ditch, 30, 0, 34, 140),
    box(:ditch, 20, 40, 110, 45),
  ])
  expect banks(each(drawn, turned_and_back(drawn, 3)))
    == [Banks { new: 157, lost: 10 }, Banks { new: 0, lost: 0 }]
}

test "a pond that's turned and turned back keeps its banks" {
  drawn = site([
    box(:area, 0, 0, 200, 140), box(:existing_ditch, 30, 0, 34, 140), box(:pond, 32, 40, 102, 60),
  ])
  expect banks(each(drawn, turned_and_back(drawn, 2))) == [Banks { new: 156, lost: 20 }]
}

test "a narrow pond takes just its own width from a bank that's nearly level" {
  drawn = site([
    box(:area, 0, 0, 240, 100),
    polygon(:existing_ditch, [(0.0, 10.0), (240.0, 10.1), (240.0, 14.1), (0.0, 14.0)]),
    polygon(:pond, [(101.5, 12.0), (102.5, 12.0), (102.5, 30.0), (101.5, 30.0)]),
  ])
  expect banks(each(drawn, east_for_south(drawn))) == [Banks { new: 32.9, lost: 1 }]
}

test "a ditch that's a few millimeters out of level has the banks of a level one" {
  drop = each(0.001, 0.005)
  drawn = site([
    box(:area, 0, 0, 100, 100),
    box(:area, 100, 0, 200, 100),
    box(:existing_ditch, 30, 0, 34, 100),
    polygon(:ditch, [(20.0, 40.0), (140.0, 40.0 + drop), (140.0, 44.0 + drop), (20.0, 44.0)]),
  ])
  expect banks(each(drawn, east_for_south(drawn)))
    == [Banks { new: 156, lost: 8 }, Banks { new: 0, lost: 0 }]
}

test "a dam in the very middle of a ditch keeps the half with the pond, at either end" {
  drawn = polder([box(:fill, 46, 5, 50, 20), box(:pond, 60, 14, 70, 34)])
  expect banks(each(drawn, sites.redrawn(drawn, (x, y) => (-x, y))))[0]
    == Banks { new: 50, lost: 106 }
}

// The banks of the polder's west area, which have to be the same with east and south swapped.
fn west_banks(sketches: [Sketch]) -> Banks {
  expect banks(east_for_south(polder(sketches))) == banks(polder(sketches))
  banks(polder(sketches))[0]
}

fn rectangle(kind: Kind, left: F64, top: F64, right: F64, bottom: F64) -> Sketch {
  polygon(kind, [(left, top), (right, top), (right, bottom), (left, bottom)])
}

test "a pond that shares a side with a ditch still does when it's turned and turned back" {
  drawn = polder([box(:pond, 10, 14, 30, 44)])
  expect banks(each(drawn, turned_and_back(drawn, 4)))[0] == Banks { new: 80, lost: 20 }
}

test "a pond touches a ditch that's 2 mm away, and not one that's 3 mm away" {
  expect west_banks([rectangle(:pond, 20.0, each(14.001, 14.002), 30.0, 34.0)])
    == Banks { new: 50, lost: 10 }
  expect west_banks([rectangle(:pond, 20.0, 14.003, 30.0, 34.0)]) == Banks { new: 0, lost: 0 }
}

test "grass between water and paving is a bank, with no room, if it's 3 mm wide, and not if it's 2 mm" {
  (left, without_room) = each((30.002, 0), (30.003, 14))
  drawn = polder([box(:pond, 20, 14, 30, 34), rectangle(:existing_paving, left, 20.0, 40.0, 40.0)])
  measured = Review.of(each(drawn, east_for_south(drawn))).accounts[0].measured
  expect (measured.banks_dug, measured.banks_without_room) == (36, Tenths(without_room))
}

test "a pond that strays 1 mm over a boundary keeps its bank in its own area" {
  expect banks(polder([rectangle(:pond, 99.999, 14.0, 110.0, 34.0)]))
    == [Banks { new: 0, lost: 0 }, Banks { new: 50, lost: 10 }]
}

test "a corner that's 1 mm into a ditch is still only a corner" {
  expect west_banks([polygon(:pond, [(50.0, 13.999), (60.0, 30.0), (40.0, 30.0)])]).new == 0
}

test "a culvert reaches a pond that's 2 mm from its end, and not one that's 3 mm away" {
  pipe = box(:culvert, 85, 12, 85, 30)
  expect west_banks([pipe, rectangle(:pond, 80.0, 30.002, 90.0, 40.0)]).new == 40
  expect west_banks([pipe, rectangle(:pond, 80.0, 30.003, 90.0, 40.0)]).new == 0
}

test "a culvert that ends where two areas' water meets joins the water of its own" {
  drawn = polder([box(:pond, 90, 50, 110, 60), box(:culvert, 105, 12, 100, 55)])
  expect banks(each(drawn, sites.redrawn(drawn, (x, y) => (-x, y))))
    == [Banks { new: 0, lost: 0 }, Banks { new: 30, lost: 0 }]
}
