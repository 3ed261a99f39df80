// What the shapes over one spot add up to, and what that means for the balance.
import ./plan { Cover, Kind }

// A shape, as one of those that lie over a spot.
pub data Layer { id: Int, kind: Kind, is_ticked: Bool = false }

// A spot is in at most one area, and has one cover today and one when the plan is built. So however
// many shapes overlap there, it's counted once. `changed_by` is the proposal that decided `after`,
// and `is_ticked` is that proposal's tick.
pub data Ground { area: Int?, before: Cover, after: Cover, changed_by: Int?, is_ticked: Bool }

// The layers are listed from the bottom up.
pub fn Ground.under(layers: [Layer]) -> Ground {
  // The spot is in the top area that's drawn over it, and in none if there's no such area.
  claim (result.area is none) == layers.all(layer => layer.kind != :area)
  claim every i, layer in layers {
    if layer.kind == :area and layers[i + 1..].all(above => above.kind != :area) {
      result.area == layer.id
    }
  }

  claim result.before == existing_cover(layers)
  claim result.after == planned_cover(layers, result.before)

  // The ground is hard today just if its top existing surface is a roof or paving, whatever is
  // proposed. That's what keeps paving over paving from being charged.
  spec surface = layers.last_where(layer => {
    layer.kind is :existing_paving | :existing_roof | :existing_ditch | :existing_pond
  })

  claim (result.before is :paving | :roof)
    == (surface?.kind is some(:existing_paving | :existing_roof))

  // Only a proposal changes the ground, and one that lies over the spot answers for the change.
  claim if layers.all(layer => not layer.kind.is_proposed) { result.after == result.before }
  claim if result.changed_by is some(id) {
    layers.any(layer => layer.id == id and layer.kind.is_proposed)
  } else {
    result.after == result.before
  }

  claim if layers.any(layer => layer.kind is :building | :paving | :pond | :ditch) {
    result.changed_by is not none
  }

  // No water appears unless it's dug, and the top pond answers for new pond water.
  claim if result.is_new_water() { layers.any(layer => layer.kind is :pond | :ditch) }

  claim if result.is_new_water() and result.after == :pond {
    result.changed_by == layers.last_where(layer => layer.kind == :pond)?.id
  }

  // No order of drawing hides a proposed building, and it's a building that answers for the roof.
  claim if layers.any(layer => layer.kind == :building) {
    result.after == :roof
      and layers.any(layer => layer.kind == :building and result.changed_by == layer.id)
  }

  // Of two buildings, or two pavings, the top one's tick decides. No other shape's has any say.
  claim if result.after == :roof {
    result.is_ticked == (layers.last_where(layer => layer.kind == :building)?.is_ticked == true)
  }

  claim if result.after == :paving {
    result.is_ticked == (layers.last_where(layer => layer.kind == :paving)?.is_ticked == true)
  }

  claim if result.is_ticked { layers.any(layer => layer.is_ticked) }

  // A ditch has to be mown for as long as it holds water, whatever is drawn over it.
  claim if result.before == :ditch and result.after.is_water() { result.after == :ditch }

  area = layers.last_where(layer => layer.kind == :area)?.id
  before = cover_today(layers)
  if layers.last_where(layer => layer.kind == :building) is some(building) {
    return Ground {
      area,
      before,
      after: :roof,
      changed_by: building.id,
      is_ticked: building.is_ticked,
    }
  }

  var after = before, changed_by: Int? = none, is_ticked = false
  for layer in layers {
    if layer.kind.is_proposed and cover_left_by(layer.kind, after, before) is some(cover) {
      (after, changed_by, is_ticked) = (cover, layer.id, layer.is_ticked)
    }
  }

  Ground { area, before, after, changed_by, is_ticked }
}

// The top existing surface counts, except that a ditch stays a ditch under a pond.
spec fn existing_cover(layers: [Layer]) -> Cover {
  top = layers.last() else return :grass
  beneath = existing_cover(layers[..layers.size - 1])
  match top.kind {
    :existing_roof => :roof
    :existing_paving => :paving
    :existing_ditch => :ditch
    :existing_pond => if beneath == :ditch { :ditch } else { :pond }
    else => beneath
  }
}

// The proposals lie over all that exists, in the same way, but for a building, which always counts.
// A fill turns water into grass.
spec fn planned_cover(layers: [Layer], today: Cover) -> Cover {
  if layers.any(layer => layer.kind == :building) { return :roof }

  top = layers.last() else return today
  beneath = planned_cover(layers[..layers.size - 1], today)
  match top.kind {
    :paving => :paving
    :ditch => :ditch
    :pond => if beneath == :ditch or today == :ditch { :ditch } else { :pond }
    :fill => if beneath is :ditch | :pond { :grass } else { beneath }
    else => beneath
  }
}

fn cover_today(layers: [Layer]) -> Cover {
  var cover = Cover.grass
  for layer in layers {
    if not layer.kind.is_proposed { cover = cover_left_by(layer.kind, cover, cover) else cover }
  }

  cover
}

// It's none if a shape of this kind does nothing here. A fill may be drawn loosely, since it only
// affects water. A ditch that a pond is dug across still has to be mown, even if another shape lies
// between the two.
fn cover_left_by(kind: Kind, beneath: Cover, today: Cover) -> Cover? {
  match kind {
    :fill => if beneath.is_water() { :grass } else { none }
    :pond | :existing_pond if beneath == :ditch or today == :ditch => :ditch
    else => kind.cover
  }
}

pub fn Ground.is_new_water(self) -> Bool { @after.is_water() and not @before.is_water() }
pub fn Ground.is_kept_water(self) -> Bool { @after.is_water() and @before.is_water() }

pub type Time = today | planned

pub fn Ground.is_wet(self, time: Time) -> Bool {
  match time {
    :today => @before.is_water()
    :planned => @after.is_water()
  }
}

// A spot can have two effects, as when a road is laid over a ditch.
pub type Effect =
  | new_roof
  | green_roof
  | new_paving
  | permeable_paving
  | already_hard
  | filled
  | cut_off
  | dug
  | isolated

// `is_connected` says whether water here would reach its own area's water, and `is_small` whether
// it's part of a body that's too small today to be that.
pub fn Ground.has(self, effect: Effect, is_connected: Bool, is_small: Bool) -> Bool {
  match effect {
    :new_roof => @after == :roof and not @before.is_hard() and not @is_ticked
    :green_roof => @after == :roof and not @before.is_hard() and @is_ticked
    :new_paving => @after == :paving and not @before.is_hard() and not @is_ticked
    :permeable_paving => @after == :paving and not @before.is_hard() and @is_ticked
    :already_hard => @after.is_hard() and @before.is_hard() and @changed_by is not none
    :filled => @before.is_water() and not @after.is_water()
    :cut_off => @is_kept_water() and not is_connected and not is_small
    :dug => @is_new_water() and is_connected
    :isolated => @is_new_water() and not is_connected
  }
}
