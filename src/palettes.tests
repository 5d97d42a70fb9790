import vectors { vec2 }

fn lightness(color: Color) -> F64 { color.to_oklab().0 }

test "hatching stands out from both ends of every fill" {
  angle = F64(each(0..24)) * pi / 12.0
  paint = each(Palette.all).paint(vec2(angle.cos(), angle.sin()), each(-1.0, 0.0, 1.0))
  for fill in [paint.near, paint.far] {
    expect (lightness(paint.hatching) - lightness(fill)).abs() > 0.05
  }
}

test "color follows the grain, whichever way along it the wall runs" {
  palette = each(Palette.frost, Palette.prism, Palette.amber)
  expect palette.paint(vec2(0.6, 0.8), 0.0) == palette.paint(vec2(-0.6, -0.8), 0.0)
  expect palette.paint(vec2(0.6, 0.8), 0.0) != palette.paint(vec2(-0.8, 0.6), 0.0)
}
