// The lengths of the banks, on sites whose sides aren't quite square to the map.
import ./edits
import ./plan { Plan, Tenths }
import ./review { Review }
import ./sites { box, polder, polygon, site }

data Banks { new: Tenths, lost: Tenths }

// There's an entry for each area.
fn banks(plan: Plan) -> List<Banks> {
  Review.of(plan).accounts
    .map(account => Banks { new: account.measured.banks_dug, lost: account.measured.banks_lost })
}

// What Turn left and then Turn right do to a shape.
fn turned_and_back(plan: Plan, id: Int) -> Plan {
  edits.with_shape(plan, edits.turned(edits.turned(plan.shapes[id], -5.0), 5.0))
}

fn east_for_south(plan: Plan) -> Plan { sites.redrawn(plan, (x, y) => (y, x)) }

test "a ditch that's turned and turned back keeps its banks, and its area stays short" {
  drawn = site([
    box(:area, 0, 0, 200, 140),
    box(:existing_ditch, 30, 0, 34, 140),
    box(:ditch, 20, 40, 110, 45),
    box(:building, 60, 70, 140, 113),
  ])
  expect banks(drawn) == [Banks { new: 182, lost: 10 }]
  expect Review.of(drawn).accounts[0].balance.shortfall() == 6.4

  turned = turned_and_back(drawn, 2)
  expect banks(turned) == banks(drawn)
  expect 6.2 <= Review.of(turned).accounts[0].balance.shortfall() <= 6.6
}

test "a turned ditch's banks stay in their own area" {
  drawn = site([
    box(:area, 0, 0, 100, 140),
    box(:area, 100, 0, 200, 140),
    box(:existing_ditch, 30, 0, 34, 140),
    box(:ditch, 20, 40, 110, 45),
  ])
  expect banks(each(drawn, turned_and_back(drawn, 3)))
    == [Banks { new: 157, lost: 10 }, Banks { new: 0, lost: 0 }]
}

test "a pond that's turned and turned back keeps its banks" {
  drawn = site([
    box(:area, 0, 0, 200, 140), box(:existing_ditch, 30, 0, 34, 140), box(:pond, 32, 40, 102, 60),
  ])
  expect banks(each(drawn, turned_and_back(drawn, 2))) == [Banks { new: 156, lost: 20 }]
}

test "a narrow pond takes just its own width from a bank that's nearly level" {
  drawn = site([
    box(:area, 0, 0, 240, 100),
    polygon(:existing_ditch, [(0.0, 10.0), (240.0, 10.1), (240.0, 14.1), (0.0, 14.0)]),
    polygon(:pond, [(101.5, 12.0), (102.5, 12.0), (102.5, 30.0), (101.5, 30.0)]),
  ])
  expect banks(each(drawn, east_for_south(drawn))) == [Banks { new: 32.9, lost: 1 }]
}

test "a ditch that's a few millimeters out of level has the banks of a level one" {
  drop = each(0.001, 0.005)
  drawn = site([
    box(:area, 0, 0, 100, 100),
    box(:area, 100, 0, 200, 100),
    box(:existing_ditch, 30, 0, 34, 100),
    polygon(:ditch, [(20.0, 40.0), (140.0, 40.0 + drop), (140.0, 44.0 + drop), (20.0, 44.0)]),
  ])
  expect banks(each(drawn, east_for_south(drawn)))
    == [Banks { new: 156, lost: 8 }, Banks { new: 0, lost: 0 }]
}

test "a dam in the very middle of a ditch keeps the half with the pond, at either end" {
  drawn = polder([box(:fill, 46, 5, 50, 20), box(:pond, 60, 14, 70, 34)])
  expect banks(each(drawn, sites.redrawn(drawn, (x, y) => (-x, y))))[0]
    == Banks { new: 50, lost: 106 }
}
