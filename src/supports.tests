import ./frames { Frame }
import ./growth
import ./lattice { Scene }
import ./rays { Point, Ray, Velocity }
import ./report
import ./samples { some_needles, whole_pattern }

// A slow model that only reads the CSV: keep whatever a row that stays names, until that's all.
fn spare_by_rows(tips: [Tip], short: Set<NeedleNumber>) -> List<NeedleNumber> {
  csv = report.csv(whole_pattern(tips))
  rows = csv.lines()[1..].map(row => row.split(',').list())
  var spare = short.keys()
  loop {
    staying = rows.filter(row => not spare.any(needle => "{needle}" == row[0]))
    still = spare.filter(needle => {
      not staying.any(row => {
        row[1] == "{needle}" or (row[8] is "hit" | "tie" | "head-on" and row[9] == "{needle}")
      })
    })

    if still.size == spare.size { return spare.sorted() }
    spare = still
  }
}

test "just the short needles that no row which stays names are left out, whatever the ties" {
  number = each(0..600)
  tips = (if each(false, true) { Scene.with_areas(number) } else { Scene(number) }).grow()
  short = some_needles(tips, each(0.3, 0.8))
  expect spare_needles(Needles(tips), short).keys().sorted() == spare_by_rows(tips, short)
}

test "one needle keeps a whole chain, however long" {
  // Each needle cuts a strip off what glass is left, and ends on the one before it.
  count = 5000
  seeds = List.filled_by(count, n => Ray {
    origin: Point { x: 10 * n + 5, y: 10 * n + 5 },
    start: 100 * n,
    velocity: if n % 2 == 0 { Velocity { x: 1000, y: 0 } } else { Velocity { x: 0, y: 1000 } },
  })

  tips = growth.grow(Frame { width: 10 * count, height: 10 * count }, seeds, _ => none)
  long = each(0, 2500, count - 1)
  numbers = List<Size>.filled_by(count, n => n)
  expect spare_needles(Needles(tips), Set.of(numbers.filter(n => n != long))).keys().sorted()
    == numbers[long + 1..]
}
