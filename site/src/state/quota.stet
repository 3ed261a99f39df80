// How much more the browser will store. Sizes are in UTF-16 units, and count the keys too.

pub fn size_of(key: Str, text: Str) -> Size { key.utf16_size() + text.utf16_size() }

pub fn used_by(key: Str) -> Size {
  if Storage.get(:local, key) is some(text) { size_of(key, text) } else { 0 }
}

// A browser doesn't say, so this tries it, under an empty key. Nothing that's saved is touched.
fn has_room_for(size: Int) -> Bool {
  fits = Storage.set(:local, "", " ".repeat(max(size, 0)))
  _ = Storage.set(:local, "", none)
  fits
}

// The room that there would be if this much of what's used were given up, up to what's wanted.
// There's none if the browser refuses to store anything.
pub fn room_for(wanted: Int, used: Int) -> Int {
  if has_room_for(wanted - used) { return wanted }
  if not has_room_for(0) { return 0 }

  var enough = used, too_much = wanted
  while too_much - enough > 1 {
    middle = (enough + too_much) / 2
    if has_room_for(middle - used) { enough = middle } else { too_much = middle }
  }

  enough
}
