// Which of the replaced plans are kept, when there may not be room for them all.

pub const most_replaced = 10

// How many of the plans with these sizes, newest first, are kept in this much room.
pub fn count_kept(sizes: [Size], room: Int) -> Size {
  claim result <= min(sizes.size, most_replaced)

  // Those that are kept fit, and none goes that would fit beside all the newer ones.
  claim result == 0 or sizes[..result].sum() <= room
  claim result == min(sizes.size, most_replaced) or sizes[..result + 1].sum() > room

  var count: Size = min(sizes.size, most_replaced)
  while count > 0 and sizes[..count].sum() > room { count -= 1 }

  count
}

test count_kept {
  [3, 4, 1], 8  => 3
  [3, 4, 1], 7  => 2
  [3, 4, 1], 6  => 1
  [3, 4, 1], -1 => 0
  [0; 11], 0    => 10
}
