// Turns the numbers that an etcher types into whole ones, and lengths back into text.
import ./rays { units_per_mm }

// In millimeters.
pub type Length = F64 where 0.01 <= it <= 10_000.0, "must be from 0.01 to 10000 mm"

pub fn rounded(x: F64) -> Int {
  x.round().to_int() else panic("a number was outside its range")
}

pub fn to_units(length: Length) -> Int { rounded(length * F64(units_per_mm)) }

// To a tenth of a micrometer, which is finer than anyone etches.
pub fn millimeters(length: F64) -> Text { length.to_fixed(4).trim_end_chars("0").trim_suffix(".") }

// So the SVG can't tell apart two points that are closer than this, in millimeters.
pub const resolution = 0.0001
