// Reads the shapes that an etcher wants left clear. Lengths here are in hundredths of a millimeter,
// which keeps the direction of every side within the range of a Velocity.
import math { pi }
import ./areas { Area }
import ./measures { rounded }
import ./rays { Point, units_per_mm }

type Millimeters = Decimal(2)
type Corner = (Int, Int)

pub data Clearing { area: Area }

pub Clearing is Shown {
  fn text(self) -> Text {
    corners = @area.sides.map(side => side.ray.origin.position())
    corners.map(corner => "{corner.x},{corner.y}").join(":")
  }
}

pub Clearing is FromText {
  misfit = "must be X,Y,WxH, X,Y,RADIUS or a convex polygon X,Y:X,Y:X,Y, with numbers from -10000 to 10000 and sizes of at least 0.01"

  fn read(text: Str) -> Clearing? {
    corners = try if text.contains(":") { read_polygon(text) } else { read_rectangle_or_disc(text) }
    unit = units_per_mm / 100
    Clearing { area: try Area.of(corners.map(((x, y)) => Point { x: x * unit, y: y * unit })) }
  }
}

// A number has to be in range before it's rounded.
fn read_hundredths(text: Str, least: F64) -> Int? {
  number = try text.to_float()
  if not (least <= number <= 10_000.0) { return none }
  Millimeters.from_float(number, :half_up)?.units
}

fn read_size(text: Str) -> Int? { read_hundredths(text, 0.01) }

fn read_corner(text: Str) -> Corner? {
  (x, y) = text.cut(',')
  (try read_hundredths(x, -10_000.0), try read_hundredths(try y, -10_000.0))
}

fn read_polygon(text: Str) -> List<Corner>? {
  var corners = List<Corner>()
  for part in text.split(':') { corners.push(try read_corner(part)) }
  corners
}

fn read_rectangle_or_disc(text: Str) -> List<Corner>? {
  (place, some(size)) = text.cut_last(',') else return none
  (x, y) = try read_corner(place)
  (width, some(height)) = size.cut('x') else return disc(x, y, try read_size(size))
  (right, bottom) = (x + try read_size(width), y + try read_size(height))
  [(x, y), (right, y), (right, bottom), (x, bottom)]
}

// A disc's sides stand off it by more than rounding can move them, and its corners by up to
// `bulge` more. Together with that rounding, they come to less than the 10 that's allowed.
const margin = 2.0
const bulge = 5.0

// Returns the corners of a regular polygon around a disc, with sides facing each side of the frame.
fn disc(x: Int, y: Int, radius: Int) -> List<Corner> {
  to_side = F64(radius) + margin
  sides = 4 * rounded((pi / (to_side / (to_side + bulge)).acos() / 4.0).ceil())
  half_step = pi / F64(sides)
  to_corner = to_side / half_step.cos()
  List.filled_by(sides, i => {
    angle = F64(2 * i + 1) * half_step
    (x + rounded(to_corner * angle.cos()), y + rounded(to_corner * angle.sin()))
  })
}
