import ./sites { at }

fn line(x1: Int, y1: Int, x2: Int, y2: Int) -> Segment {
  Segment { from: at(x1, y1), to: at(x2, y2) }
}

test "segments cross only where each passes through the other" {
  expect line(0, 0, 8, 4).crossing_y(line(2, 5, 2, -5)) == 1000.0
  expect line(0, 0, 8, 4).crossing_y(line(2, 5, 2, 1)) is none
  expect line(0, 0, 8, 4).crossing_y(line(0, 1, 8, 5)) is none
  expect line(0, 0, 8, 4).crossing_y(line(9, 9, 9, -9)) is none
}

test "sides that cross at one point agree on where it is, between two millimeters" {
  (a, b, c) = (line(0, 0, 1, 1), line(0, 1, 1, -1), line(-1, 0, 3, 1))
  expect (a.crossing_y(b) else 0.0).is_near(1000.0 / 3.0, 1e-9)
  expect a.crossing_y(b) == b.crossing_y(c) and b.crossing_y(c) == c.crossing_y(a)
}

test "the nearest point of a segment stops at its ends" {
  expect line(0, 0, 10, 0).point_nearest(at(3, 4)) == at(3, 0)
  expect line(0, 0, 10, 0).point_nearest(at(13, 4)) == at(10, 0)
  expect line(1, 1, 1, 1).point_nearest(at(13, 4)) == at(1, 1)
}

test "an L encloses its arms but not its notch, whichever way it was drawn" {
  corners = [at(0, 0), at(4, 0), at(4, 6), at(10, 6), at(10, 10), at(0, 10)]
  for outline in [corners.reversed(), corners.reversed().reversed()] {
    expect encloses(outline, at(2, 6)) and encloses(outline, at(9, 9))
    expect not encloses(outline, at(7, 3)) and not encloses(outline, at(-1, 6))
  }
}

test "a calculated position stays on the site" {
  expect at(9000, -9000) == Point { x: site_limit, y: -site_limit }
}
