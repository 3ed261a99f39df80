fn link(a: Size, b: Size) -> Link { Link { a, b } }

test "water follows links either way, and stays out of a ring that nothing feeds" {
  links = [link(3, 2), link(4, 5), link(5, 6), link(6, 4), link(1, 2), link(0, 1)]
  is_source = [false, true, false, false, false, false, false]
  expect spread(is_source, links) == [some(1), some(0), some(1), some(2), none, none, none]
}

expect spread([], []).is_empty()

test "places are grouped together even if they're linked through others" {
  expect groups([0, 2, 3, 4], 5, [link(0, 1), link(1, 3)]) == [[0, 3], [2], [4]]
}
