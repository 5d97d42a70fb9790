// The values that a recipe's options take, and how each is read from the command line. The shapes
// of
// --clear are in clearings.stet.
//
// The ranges are those that keep growth within the exact arithmetic of rays.stet.
import vectors { vec2 }
import ./frames { Frame }
import ./measures { Length, to_units }
import ./rays { Position }

pub type Spread = F64 where 0.0 <= it <= 90.0, "must be from 0 to 90 degrees"
pub type BranchAngle = F64 where 1.0 <= it <= 179.0, "must be from 1 to 179 degrees"
pub type Generations = Int where 0 <= it <= 10

pub data Dimensions { width: Length, height: Length }

pub Dimensions is Shown {
  fn text(self) -> Text { "{@width}x{@height}" }
}

pub Dimensions is FromText {
  misfit = "must be like 300x200, each from 0.01 to 10000 mm"

  fn read(text: Str) -> Dimensions? {
    [width, height] = (try read_finite_list(text, 'x')) else return none
    Dimensions { width: try Length.of(width), height: try Length.of(height) }
  }
}

pub fn Dimensions.frame(self) -> Frame {
  Frame { width: to_units(@width), height: to_units(@height) }
}

pub data Span { low: F64, high: F64 } where low <= high
pub type Starts = Span where 0.0 <= it.low and it.high <= 86_400.0, "must be from 0 to 86400 s"
pub type Speeds = Span where 0.1 <= it.low and it.high <= 1000.0, "must be from 0.1 to 1000 mm/s"

pub Span is Shown {
  fn text(self) -> Text { "{@low}..{@high}" }
}

pub Span is FromText {
  misfit = "must be a number, or a range like 2..5 with the lower end first"

  fn read(text: Str) -> Span? {
    // A third dot would be taken for a decimal point, and 0...30 would end at 0.3.
    if text.contains("...") { return none }

    (first, second) = text.cut_text("..")
    low = try read_finite(first)
    high = try read_finite(second else first)
    if low <= high { Span { low, high } } else { none }
  }
}

// A disc in which seeds prefer these directions.
pub data Patch { center: Position, radius: F64, directions: List<F64> } where directions.size > 0

pub Patch is Shown {
  fn text(self) -> Text {
    angles = @directions.map(angle => "{angle}").join(",")
    "{@center.x},{@center.y},{@radius}:{angles}"
  }
}

pub Patch is FromText {
  misfit = "must be X,Y,RADIUS:ANGLES, like 80,60,50:30,120, with a radius above 0"

  fn read(text: Str) -> Patch? {
    (disc, angles) = text.cut(':')
    [x, y, radius] = (try read_finite_list(disc, ',')) else return none
    if radius <= 0.0 { return none }
    Patch { center: vec2(x, y), radius, directions: try read_finite_list(try angles, ',') }
  }
}

pub fn Patch.distance_to(self, position: Position) -> F64 { (@center - position).length() }

pub fn Patch.covers(self, position: Position) -> Bool { @distance_to(position) <= @radius }

fn read_finite(text: Str) -> F64? {
  number = try text.to_float()
  if number.is_finite() { number } else { none }
}

fn read_finite_list(text: Str, separator: u8) -> List<F64>? {
  var numbers = List<F64>()
  for part in text.split(separator) { numbers.push(try read_finite(part)) }
  numbers
}
