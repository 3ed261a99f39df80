// The quantities that a plan changes in each area, measured to a tenth of a meter or square meter.
import ./ground { Effect, Ground }
import ./plan { Cover, Tenths }
import ./survey { Contact, Patch }

pub type Amount = Tenths where it >= 0

// A patch of the survey, once it's known whether water there would be connected. `is_small` marks
// today's water in a body that's too small to be its area's own.
pub data Plot { size: Size, ground: Ground, is_connected: Bool, is_small: Bool }

pub fn plots_of(patches: [Patch], is_connected: [Bool], is_small: [Bool]) -> List<Plot> {
  List.filled_by(patches.size, i => Plot {
    size: patches[i].size,
    ground: patches[i].ground,
    is_connected: is_connected[i],
    is_small: is_small[i],
  })
}

pub fn Plot.has(self, effect: Effect) -> Bool { @ground.has(effect, @is_connected, @is_small) }

// The banks are lengths, and the others are surfaces.
pub data Takeoff {
  new_roof: Amount = 0,
  green_roof: Amount = 0,
  new_paving: Amount = 0,
  permeable_paving: Amount = 0,
  already_hard: Amount = 0,
  filled: Amount = 0,
  cut_off: Amount = 0,
  dug: Amount = 0,
  isolated: Amount = 0,
  banks_lost: Amount = 0,
  banks_dug: Amount = 0,
  banks_without_room: Amount = 0,
}

pub fn Takeoff.of(plots: [Plot], contacts: [Contact], area: Int) -> Takeoff {
  // Roofs and paving are charged in full where the ground was soft, and nowhere else. The tick says
  // on which line.
  claim is_rounded(result.new_roof, laid_on_soft_ground(plots, area, :roof, is_ticked: false))
  claim is_rounded(result.green_roof, laid_on_soft_ground(plots, area, :roof, is_ticked: true))
  claim is_rounded(result.new_paving, laid_on_soft_ground(plots, area, :paving, is_ticked: false))
  claim is_rounded(
    result.permeable_paving,
    laid_on_soft_ground(plots, area, :paving, is_ticked: true),
  )

  // So each square meter of them is owed just once, give or take the four roundings.
  spec owed = result.new_roof.units
    + result.green_roof.units
    + result.new_paving.units
    + result.permeable_paving.units
  claim -200_000 <= owed * 100_000 - plots.sum(plot => soft_ground_lost(plot, area)) <= 200_000

  claim if plots.all(plot => not plot.ground.is_ticked) {
    result.green_roof == 0 and result.permeable_paving == 0
  }

  // All the new water that's connected is credited, and no other.
  claim is_rounded(result.dug, plots.sum(plot => {
    is_new = plot.ground.after is :ditch | :pond and plot.ground.before is :grass | :paving | :roof
    if plot.ground.area == area and is_new and plot.is_connected { plot.size } else { 0 }
  }))

  // Water that's there today is filled if it's gone, and cut off if it stays but isn't connected,
  // unless it's small.
  claim is_rounded(result.filled, plots.sum(plot => {
    is_gone = plot.ground.before is :ditch | :pond and plot.ground.after is :grass | :paving | :roof
    if plot.ground.area == area and is_gone { plot.size } else { 0 }
  }))

  claim is_rounded(result.cut_off, plots.sum(plot => {
    stays = plot.ground.before is :ditch | :pond and plot.ground.after is :ditch | :pond
    is_lost = not plot.is_connected and not plot.is_small
    if plot.ground.area == area and stays and is_lost { plot.size } else { 0 }
  }))

  claim if plots.all(plot => {
    plot.ground.area != area
      or not plot.ground.is_kept_water()
      or plot.is_connected
      or plot.is_small
  }) {
    result.cut_off == 0
  }

  // So what's dug, less what's filled or cut off, is the real change in the water that the area can
  // use, give or take the three roundings.
  spec gain = plots.sum(plot => usable_water_gained(plot, area))
  claim -150_000
    <= (result.dug.units - result.filled.units - result.cut_off.units) * 100_000 - gain
    <= 150_000

  // These two are only shown, and don't enter the balance.
  claim is_rounded(result.isolated, plots.sum(plot => {
    is_new = plot.ground.after is :ditch | :pond and plot.ground.before is :grass | :paving | :roof
    if plot.ground.area == area and is_new and not plot.is_connected { plot.size } else { 0 }
  }))

  claim is_rounded(result.already_hard, plots.sum(plot => {
    is_relaid = plot.ground.before is :paving | :roof
      and plot.ground.after is :paving | :roof
      and plot.ground.changed_by is not none
    if plot.ground.area == area and is_relaid { plot.size } else { 0 }
  }))

  // New banks are those of the new water that's connected, as far as they have room. Banks lost are
  // today's, less those that will be left to the water which isn't cut off.
  claim is_rounded_length(result.banks_dug, shore(plots, contacts, area, :dug))
  claim is_rounded_length(result.banks_without_room, shore(plots, contacts, area, :without_room))
  claim is_rounded_length(
    result.banks_lost,
    max(0, shore(plots, contacts, area, :today) - shore(plots, contacts, area, :kept)),
  )

  claim if plots.all(plot => plot.ground.area != area or not plot.is_connected) {
    result.dug == 0 and result.banks_dug == 0
  }

  proof lines_add_up(plots, area)
  proof gain_adds_up(plots, area)
  banks_today = contacts.sum(contact => bank_length(plots, contact, area, :today))
  banks_kept = contacts.sum(contact => bank_length(plots, contact, area, :kept))
  banks_dug = contacts.sum(contact => bank_length(plots, contact, area, :dug))
  without_room = contacts.sum(contact => bank_length(plots, contact, area, :without_room))
  Takeoff {
    new_roof: square_meters(measure(plots, area, :new_roof)),
    green_roof: square_meters(measure(plots, area, :green_roof)),
    new_paving: square_meters(measure(plots, area, :new_paving)),
    permeable_paving: square_meters(measure(plots, area, :permeable_paving)),
    already_hard: square_meters(measure(plots, area, :already_hard)),
    filled: square_meters(measure(plots, area, :filled)),
    cut_off: square_meters(measure(plots, area, :cut_off)),
    dug: square_meters(measure(plots, area, :dug)),
    isolated: square_meters(measure(plots, area, :isolated)),

    // The face of a dam makes up for banks that were lost, but filling never earns credit.
    banks_lost: meters(max(0, banks_today - banks_kept) / 1000),
    banks_dug: meters(banks_dug / 1000),
    banks_without_room: meters(without_room / 1000),
  }
}

spec fn laid_on_soft_ground(plots: [Plot], area: Int, cover: Cover, is_ticked: Bool) -> Int {
  plots.sum(plot => {
    was_soft = plot.ground.before is :grass | :ditch | :pond
    is_laid = plot.ground.after == cover and plot.ground.is_ticked == is_ticked
    if plot.ground.area == area and was_soft and is_laid { plot.size } else { 0 }
  })
}

spec fn soft_ground_lost(plot: Plot, area: Int) -> Int {
  is_lost = plot.ground.before is :grass | :ditch | :pond and plot.ground.after is :roof | :paving
  if plot.ground.area == area and is_lost { plot.size } else { 0 }
}

proof fn lines_add_up(plots: [Plot], area: Int) {
  claim plots.sum(plot => soft_ground_lost(plot, area))
    == measure(plots, area, :new_roof)
      + measure(plots, area, :green_roof)
      + measure(plots, area, :new_paving)
      + measure(plots, area, :permeable_paving)

  if plots.size > 0 { lines_add_up(plots[..plots.size - 1], area) }
}

spec fn usable_water_gained(plot: Plot, area: Int) -> Int {
  if plot.ground.area != area { return 0 }

  today = if plot.ground.before is :ditch | :pond { plot.size } else { 0 }
  counts = plot.is_connected or (plot.is_small and plot.ground.before is :ditch | :pond)
  planned = if plot.ground.after is :ditch | :pond and counts { plot.size } else { 0 }
  planned - today
}

proof fn gain_adds_up(plots: [Plot], area: Int) {
  claim plots.sum(plot => usable_water_gained(plot, area))
    == measure(plots, area, :dug) - measure(plots, area, :filled) - measure(plots, area, :cut_off)

  if plots.size > 0 { gain_adds_up(plots[..plots.size - 1], area) }
}

// The micrometers along which the area's water meets grass, with each contact seen from both sides.
spec fn shore(plots: [Plot], contacts: [Contact], area: Int, bank: Bank) -> Int {
  contacts.sum(contact => {
    if contact.a >= plots.size or contact.b >= plots.size { return 0 }

    (a, b) = (plots[contact.a], plots[contact.b])
    length = match bank {
      :today | :kept => contact.length
      :dug => contact.with_room
      :without_room => contact.length - contact.with_room
    }

    (if faces_grass(a, b, area, bank) { length } else { 0 })
      + (if faces_grass(b, a, area, bank) { length } else { 0 })
  })
}

spec fn faces_grass(water: Plot, land: Plot, area: Int, bank: Bank) -> Bool {
  was_wet = water.ground.before is :ditch | :pond
  is_wet = water.ground.after is :ditch | :pond
  water.ground.area == area and land.ground.area is not none and match bank {
    :today => was_wet and land.ground.before == :grass
    :kept =>
      was_wet and is_wet and (water.is_connected or water.is_small) and land.ground.after == :grass
    :dug | :without_room =>
      not was_wet and is_wet and water.is_connected and land.ground.after == :grass
  }
}

// In square millimeters.
pub fn measure(plots: [Plot], area: Int, effect: Effect) -> Int {
  plots.sum(plot => {
    if plot.ground.area == area and plot.has(effect) { plot.size } else { 0 }
  })
}

type Bank = today | kept | dug | without_room

// In micrometers.
fn bank_length(plots: [Plot], contact: Contact, area: Int, bank: Bank) -> Size {
  (a, b) = (plots[contact.a], plots[contact.b])
  if not (is_bank(a, b.ground, area, bank) or is_bank(b, a.ground, area, bank)) { return 0 }

  match bank {
    :today | :kept => contact.length
    :dug => contact.with_room
    :without_room => contact.length - contact.with_room
  }
}

// Water has a sloping bank where it meets grass. Against paving or a building it has a wall, and
// nothing is known of the ground outside the areas.
fn is_bank(water: Plot, land: Ground, area: Int, bank: Bank) -> Bool {
  if water.ground.area != area or land.area is none { return false }

  match bank {
    :today => water.ground.before.is_water() and land.before == :grass
    :kept => water.ground.is_kept_water() and not water.has(:cut_off) and land.after == :grass
    :dug | :without_room =>
      water.ground.is_new_water() and water.is_connected and land.after == :grass
  }
}

pub fn square_meters(square_millimeters: Int) -> Amount {
  Tenths.units((square_millimeters + 50_000) / 100_000)
}

pub fn meters(millimeters: Int) -> Amount { Tenths.units((millimeters + 50) / 100) }

pub spec fn is_rounded(amount: Amount, square_millimeters: Int) -> Bool {
  -50_000 <= amount.units * 100_000 - square_millimeters <= 50_000
}

spec fn is_rounded_length(amount: Amount, micrometers: Int) -> Bool {
  -50_000 <= amount.units * 100_000 - micrometers <= 50_000
}
