// The board's sum for one area: the open water that a plan owes, against the water that it digs.
import ./plan { Height, Hundredths, Levels, Percent, Rules, Slope, Tenths }
import ./takeoff { Amount, Takeoff }

// Each line is in square meters of open water. The first seven are owed, and the last two provided.
pub data Balance {
  roofs: Amount,
  green_roofs: Amount,
  paving: Amount,
  permeable_paving: Amount,
  filled: Amount,
  cut_off: Amount,
  banks_lost: Amount,
  dug: Amount,
  banks_dug: Amount,
  rise: Height,
}

// A debt is rounded up and a credit down, so that the lines add up just as they're printed.
pub fn Balance.of(measured: Takeoff, rules: Rules, levels: Levels) -> Balance {
  // Rounding never hides a shortfall, and it makes up less than 0.6 m² of one. Green roofs and
  // permeable paving are rounded by themselves, so each can add 0.1 m² to that.
  spec exact = exact_surplus(measured, rules, min(levels.rise, levels.bank_height))
  spec slack =
    2000 * (6 + min(1, measured.green_roof.units) + min(1, measured.permeable_paving.units))
  claim exact - slack < (result.provided().units - result.required().units) * 2000 <= exact
  claim if result.shortfall() == 0 { exact >= 0 }
  claim max(0, -exact) <= result.shortfall().units * 2000 < max(0, -exact) + slack
  claim max(0, exact) - slack < result.surplus().units * 2000 <= max(0, exact)

  // Each line is what the working that's printed beside it comes to.
  claim result.rise == min(levels.rise, levels.bank_height) and result.dug == measured.dug
  claim is_rounded_up(result.roofs, measured.new_roof.units * rules.roof_ratio.units, 1000)
  claim is_rounded_up(result.paving, measured.new_paving.units * rules.paving_ratio.units, 1000)
  claim is_rounded_up(
    result.green_roofs,
    measured.green_roof.units * rules.green_roof_ratio.units,
    1000,
  )
  claim is_rounded_up(
    result.permeable_paving,
    measured.permeable_paving.units * rules.permeable_ratio.units,
    1000,
  )
  claim is_rounded_up(result.filled, measured.filled.units * rules.fill_ratio.units, 1000)
  claim is_rounded_up(result.cut_off, measured.cut_off.units * rules.fill_ratio.units, 1000)
  spec old_banks = measured.banks_lost.units * rules.existing_slope.units * result.rise.units
  spec new_banks = measured.banks_dug.units * rules.new_slope.units * result.rise.units
  claim is_rounded_up(result.banks_lost, old_banks, 2000)
  claim new_banks - 2000 < result.banks_dug.units * 2000 <= new_banks

  // A plan that adds nothing hard and takes no water away owes nothing.
  claim if [
    measured.new_roof,
    measured.green_roof,
    measured.new_paving,
    measured.permeable_paving,
    measured.filled,
    measured.cut_off,
    measured.banks_lost,
  ].all(amount => amount == 0) {
    result.required() == 0
  }

  rise = levels.usable_rise()
  Balance {
    roofs: owed(measured.new_roof, rules.roof_ratio),
    green_roofs: owed(measured.green_roof, rules.green_roof_ratio),
    paving: owed(measured.new_paving, rules.paving_ratio),
    permeable_paving: owed(measured.permeable_paving, rules.permeable_ratio),
    filled: owed(measured.filled, rules.fill_ratio),
    cut_off: owed(measured.cut_off, rules.fill_ratio),
    banks_lost: Tenths.units(wedge(measured.banks_lost, rules.existing_slope, rise).ceil_div(2000)),
    dug: measured.dug,
    banks_dug: Tenths.units(wedge(measured.banks_dug, rules.new_slope, rise) / 2000),
    rise,
  }
}

fn owed(surface: Amount, ratio: Percent) -> Amount {
  Tenths.units((surface.units * ratio.units).ceil_div(1000))
}

// Water that rises up a bank fills a wedge, which holds as much as a strip of open water that's
// half as wide. This is the size of that strip, in 20,000ths of a square meter.
fn wedge(length: Amount, slope: Slope, rise: Height) -> Int {
  length.units * slope.units * rise.units
}

// What's provided less what's owed, with no rounding, in 20,000ths of a square meter.
pub spec fn exact_surplus(measured: Takeoff, rules: Rules, rise: Height) -> Int {
  hard = measured.new_roof.units * rules.roof_ratio.units
    + measured.green_roof.units * rules.green_roof_ratio.units
    + measured.new_paving.units * rules.paving_ratio.units
    + measured.permeable_paving.units * rules.permeable_ratio.units
  water_lost = (measured.filled.units + measured.cut_off.units) * rules.fill_ratio.units
  banks_gained = measured.banks_dug.units * rules.new_slope.units * rise.units
  banks_lost = measured.banks_lost.units * rules.existing_slope.units * rise.units
  2000 * measured.dug.units - 2 * (hard + water_lost) + banks_gained - banks_lost
}

spec fn is_rounded_up(amount: Amount, dividend: Int, divisor: Int) -> Bool {
  dividend <= amount.units * divisor < dividend + divisor
}

pub fn Balance.required(self) -> Amount {
  @roofs + @green_roofs + @paving + @permeable_paving + @filled + @cut_off + @banks_lost
}

pub fn Balance.provided(self) -> Amount { @dug + @banks_dug }
pub fn Balance.shortfall(self) -> Amount { max(@required() - @provided(), 0) }
pub fn Balance.surplus(self) -> Amount { max(@provided() - @required(), 0) }

// The cubic meters that this much open water holds as it rises.
pub fn Balance.storage(self, water: Amount) -> Hundredths {
  claim -5 <= result.units * 10 - water.units * @rise.units <= 5

  Hundredths.units((water.units * @rise.units + 5) / 10)
}
