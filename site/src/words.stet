// How figures are put into words.
import ./rules/plan { Hundredths, Level, Tenths }
import ./rules/rd { Origin, Position }
import ./rules/takeoff

pub fn figure(amount: Tenths) -> Text {
  sign = if amount < 0 { "−" } else { "" }
  tenths = amount.units.abs()
  "{sign}{(tenths / 10).with_commas()}.{tenths % 10}"
}

pub fn square_meters(amount: Tenths) -> Text { "{figure(amount)} m²" }

pub fn meters(millimeters: Int) -> Text { figure(takeoff.meters(millimeters)) }

pub fn level(height: Level) -> Text {
  if height < 0 { "NAP −{Hundredths(0) - height} m" } else { "NAP +{height} m" }
}

pub fn origin(at: Origin) -> Text { "RD {at.x}, {at.y}" }

pub fn position(at: Position) -> Text { "RD {exact_meters(at.x)}, {exact_meters(at.y)}" }

fn exact_meters(millimeters: Int) -> Text { "{F64(millimeters) / 1000.0}" }

// A width that falls short is rounded down, so that it never reads as enough.
pub fn clear_width(millimeters: Int) -> Text { "{Tenths.units(millimeters / 100)} m" }

expect [figure(1234.5), figure(-0.4), figure(0)] == ["1,234.5", "−0.4", "0.0"]
expect [level(-1.2), level(0.05)] == ["NAP −1.20 m", "NAP +0.05 m"]
expect position(Position { x: -250, y: 450_090_001 }) == "RD -0.25, 450090.001"
expect position(Position { x: 120_000_000, y: 450_090_000 }) == "RD 120000, 450090"
expect clear_width(4999) == "4.9 m"
