// What's kept when the browser hasn't room for everything. The newest work comes first: the open
// plan, and then the plans that it replaced, from the newest back.

const most_replaced = 10

pub data Fit {
  // Whether there's room to save the open plan. If not, the one that was saved last stays.
  is_saved: Bool,
  // Whether there's room for the newest replaced plan, beside whichever of those two is stored.
  holds_newest: Bool,
  // How many of the replaced plans stay under New.
  kept: Size,
  // Whether the open plan is written before them. What gives up room has to go before what takes
  // it.
  is_open_first: Bool,
}

// Each plan is given by its size, and the replaced ones are newest first.
pub fn Fit.of(open: Size, last_saved: Size, replaced: [Size], room: Int) -> Fit {
  // No replaced plan keeps the open one from being saved.
  claim result.is_saved == (open <= room)

  // Those that stay fit beside it, and none goes that would fit beside all that's newer.
  spec most = min(replaced.size, 10)
  claim result.kept <= most
  claim if result.is_saved {
    open + replaced[..result.kept].sum() <= room
      and (result.kept == most or open + replaced[..result.kept + 1].sum() > room)
  }

  // Nothing is dropped to make room for a plan that can't be saved anyway.
  claim result.is_saved or result.kept == most

  is_saved = open <= room
  count = count_kept(replaced, room - if is_saved { open } else { last_saved })
  Fit {
    is_saved,
    holds_newest: count > 0,
    kept: if is_saved { count } else { min(replaced.size, most_replaced) },
    is_open_first: open <= last_saved,
  }
}

// How many of the plans with these sizes, newest first, are kept in this much room.
fn count_kept(sizes: [Size], room: Int) -> Size {
  claim result <= min(sizes.size, most_replaced)

  // Those that are kept fit, and none goes that would fit beside all the newer ones.
  claim result == 0 or sizes[..result].sum() <= room
  claim result == min(sizes.size, most_replaced) or sizes[..result + 1].sum() > room

  var count: Size = min(sizes.size, most_replaced)
  while count > 0 and sizes[..count].sum() > room { count -= 1 }

  count
}

test count_kept {
  [3, 4, 1], 8  => 3
  [3, 4, 1], 7  => 2
  [3, 4, 1], 6  => 1
  [3, 4, 1], -1 => 0
  [0; 11], 0    => 10
}

test "the newest replaced plan has to fit beside the last one saved, if the open one is too large" {
  expect Fit.of(9, 5, [3, 4], 8)
    == Fit { is_saved: false, holds_newest: true, kept: 2, is_open_first: false }
  expect not Fit.of(9, 6, [3, 4], 8).holds_newest
  expect Fit.of(5, 6, [3, 4], 8)
    == Fit { is_saved: true, holds_newest: true, kept: 1, is_open_first: true }
}
