// The command: reads the options, grows a panel, and prints or saves it.
import cli
import io
import ./cells
import ./clearings { Clearing }
import ./drawing
import ./growth
import ./lengths { MinLength }
import ./measures { Length }
import ./needles { Needles }
import ./option_types { BranchAngle, Dimensions, Generations, Patch, Span, Speeds, Spread, Starts }
import ./outlines { Outline }
import ./palettes { Palette }
import ./patterns { Pattern }
import ./recipes { Recipe }
import ./report
import ./supports

// Grows needles from scattered seeds, and draws the cells between them as an SVG panel.
// Lengths are in mm from the top left, and angles are in degrees counterclockwise.
data Options {
  frame: Dimensions = Dimensions { width: 300.0, height: 200.0 },  // the panel's size
  seeds: Size = 70,  // how many seeds to scatter
  patches: List<Patch>,  // a disc whose seeds prefer these directions
  clear: List<Clearing>,  // bare glass, as X,Y,WxH or X,Y,RADIUS or X,Y:X,Y:X,Y...
  spread: Spread = 4.0,  // how far a seed may turn from its patch's direction
  start: Starts = Span { low: 0.0, high: 10.0 },  // when seeds start, in seconds
  speed: Speeds = Span { low: 5.0, high: 15.0 },  // how fast tips grow, in mm/s
  offshoot_gap: Length = 18.0,  // the average distance between a needle's offshoots
  offshoot_angle: BranchAngle = 90.0,  // how far an offshoot turns from its parent
  generations: Generations = 2,  // how many generations of offshoots, or 0 for none
  max_needles: growth.Limit = 1_000_000,  // refuse a panel with more seeds and offshoots than this
  min_length: MinLength = 0.0,  // leave out shorter needles, unless others rest on them
  hatch: Length = 1.25,  // the distance between hatch lines
  line: Length = 0.5,  // the width of a seed's needle
  palette: Palette = :frost,  // the colors, where ink is black on white
  variation: Int = 1,  // another number gives another panel
  tips: Bool,  // list why each tip stopped, as CSV, instead of drawing
  out: cli.File?,  // save to this file instead of printing
}

Options is cli.Cli {
  frame as "--frame WxH",
  seeds as "--seeds N",
  patches as "--patch X,Y,RADIUS:ANGLES",
  clear as "--clear SHAPE",
  spread as "--spread DEGREES",
  start as "--start LOW..HIGH",
  speed as "--speed LOW..HIGH",
  offshoot_gap as "--offshoot-gap MM",
  offshoot_angle as "--offshoot-angle DEGREES",
  generations as "--generations N",
  max_needles as "--max-needles N",
  min_length as "--min-length MM",
  hatch as "--hatch MM",
  line as "--line MM",
  palette as "--palette",
  variation as "--variation N",
  out as "-o --out FILE"
}

fn Options.recipe(self) -> Recipe {
  Recipe {
    frame: @frame.frame(),
    seed_count: @seeds,
    patches: @patches,
    spread: @spread,
    starts: @start,
    speeds: @speed,
    offshoot_gap: @offshoot_gap,
    offshoot_angle: @offshoot_angle,
    generations: @generations,
    areas: @clear.map(clearing => clearing.area),
  }
}

fn Options.output(self) -> Text {
  recipe = @recipe()
  needles = Needles(recipe.grow(@variation, @max_needles))
  short = lengths.short_needles(needles, lengths.cutoff(@min_length))
  left_out = supports.spare_needles(needles, short)
  pattern = Pattern(needles, left_out)
  if @tips { return report.csv(pattern) }

  style = drawing.Style { palette: @palette, hatch_spacing: @hatch, needle_width: @line }
  outline = Outline(recipe.frame, recipe.areas)
  drawing.svg(outline, pattern, cells.enclosed_cells(outline, pattern), style)
}

fn report_too_many(limit: growth.Limit) -> u8 {
  var line: LogLine = "needles: this panel has more needles than --max-needles {limit} allows."
  line.add(" Try fewer seeds, a larger gap between offshoots, or fewer generations")
  io.report(2, line)
}

fn main() -> u8 {
  options = cli.read<Options>("needles") catch e { return cli.report(e) }
  output = options.output() catch growth.TooManyNeedles(_) {
    return report_too_many(options.max_needles)
  }

  io.save_or_print(options.out?.path(), add => add(output)) catch e {
    return io.report(1, "needles: {e}")
  }

  0
}
