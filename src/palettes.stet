// Colors for cells. As under polarized light, a crystal's color depends on which way its grain
// runs, so a patch with a preferred direction shows as a patch of related colors.
import colors { Color }
import math { pi }
import ./rays { Position }

// A lightness from 0 to 1, a chroma, and a hue in degrees, as in OKLCH.
data Tone { lightness: F64, chroma: F64, hue: F64 }

pub table Palette | needles: Color {
  frost           | colors.rgb(244, 251, 255)
  prism           | colors.rgb(20, 16, 36)
  amber           | colors.rgb(255, 246, 224)
  ink             | colors.rgb(0, 0, 0)
}

// A cell's fill fades from `near`, at its longest wall, to `far`.
pub data Paint { near: Color, far: Color, hatching: Color }

fn Tone.color(self, lighter: F64) -> Color {
  lightness = (@lightness + lighter).clamp(0.0, 1.0)

  // Chroma tapers toward white, where a screen can't show much of it.
  chroma = @chroma * min(1.0, (1.0 - lightness) * 4.0)
  colors.oklab(lightness, chroma * @hue.to_radians().cos(), chroma * @hue.to_radians().sin())
}

// `thickness` is from -1 to 1, and tells apart neighbors that have the same grain.
pub fn Palette.paint(self, grain: Position, thickness: F64) -> Paint {
  // The angle is doubled because a grain looks the same after half a turn.
  turn = 2.0 * grain.y.atan2(grain.x)
  glint = (turn + pi / 3.0).cos()
  tone = match self {
    :frost => Tone {
      lightness: 0.58 + 0.15 * glint + 0.11 * thickness,
      chroma: 0.09,
      hue: 245.0 + 35.0 * turn.sin() - 15.0 * glint,
    }
    :prism => Tone {
      lightness: 0.68 + 0.1 * thickness,
      chroma: 0.135,
      hue: turn.to_degrees() + 22.0 * thickness,
    }
    :amber => Tone {
      lightness: 0.6 + 0.13 * glint + 0.11 * thickness,
      chroma: 0.115,
      hue: 58.0 + 18.0 * glint + 12.0 * thickness,
    }
    :ink => {
      white = colors.rgb(255, 255, 255)
      return Paint { near: white, far: white, hatching: @needles }
    }
  }

  Paint { near: tone.color(0.09), far: tone.color(-0.11), hatching: tone.color(0.19) }
}
