// The presses of Turn since any other edit. A reload is no edit, so they're saved, if there's room.
import storage
import ../rules/edits { Turning }
import ./quota

const presses_key = "turning"

live slot = storage.slot<Turning?>(presses_key, none, shows_notice: false)
pub live so_far = @slot.value

pub fn keep(turning: Turning?) {
  if turning is not none { @slot.set(turning) }
}

pub fn forget() {
  if @so_far is not none { @slot.set(none) }
}

// How much storage `forget` would free.
pub fn room_taken() -> Int {
  if @so_far is none {
    0
  } else {
    quota.used_by(presses_key) - quota.size_of(presses_key, "null")
  }
}
