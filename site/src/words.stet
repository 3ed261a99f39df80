// How figures are put into words.
import ./rules/plan { Hundredths, Level, Tenths }
import ./rules/takeoff

pub fn figure(amount: Tenths) -> Text {
  sign = if amount < 0 { "−" } else { "" }
  tenths = amount.units.abs()
  "{sign}{(tenths / 10).with_commas()}.{tenths % 10}"
}

pub fn square_meters(amount: Tenths) -> Text { "{figure(amount)} m²" }

pub fn meters(millimeters: Int) -> Text { figure(takeoff.meters(millimeters)) }

pub fn level(height: Level) -> Text {
  if height < 0 { "NAP −{Hundredths(0) - height} m" } else { "NAP +{height} m" }
}

// A width that falls short is rounded down, so that it never reads as enough.
pub fn clear_width(millimeters: Int) -> Text { "{Tenths.units(millimeters / 100)} m" }

expect [figure(1234.5), figure(-0.4), figure(0)] == ["1,234.5", "−0.4", "0.0"]
expect [level(-1.2), level(0.05)] == ["NAP −1.20 m", "NAP +0.05 m"]
expect clear_width(4999) == "4.9 m"
