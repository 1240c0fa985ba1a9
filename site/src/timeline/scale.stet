// Where days and volumes go in the timeline. Every position is a percentage of its track.
import ../../../share/calendar { Span }

// The left edge of `part`, cut off to the days that are shown.
pub fn left(shown: Span, part: Span) -> F64 {
  F64(max(part.first, shown.first) - shown.first) * 100.0 / F64(shown.length())
}

pub fn width(shown: Span, part: Span) -> F64 {
  visible = min(part.last, shown.last) - max(part.first, shown.first) + 1
  F64(max(0, visible)) * 100.0 / F64(shown.length())
}

expect left(Span.starting(10, 20), Span.starting(15, 2)) == 25.0
expect width(Span.starting(10, 20), Span.starting(15, 2)) == 10.0

expect (
  left(Span.starting(10, 20), Span.starting(8, 3)),
  width(Span.starting(10, 20), Span.starting(8, 3)),
) == (0.0, 5.0)

pub data Axis { bottom: Int, top: Int, step: Int } where bottom < top and step > 0

// An axis in round steps, which has room for all these volumes. It needn't start at zero, since the
// gap between output and demand is what matters, and that's small beside either.
pub fn Axis.around(volumes: [Int]) -> Axis {
  (low, high) = (volumes.min() else 0, volumes.max() else 0)
  step = round_step(max(high - low, high / 10) / 4)
  bottom = max(0, (low - step / 2 - 1).floor_div(step) * step)
  Axis { bottom, top: max(bottom + step, high.ceil_div(step) * step), step }
}

// The first of 1, 2, 5, 10, 20 and so on that's at least this large.
fn round_step(least: Int) -> Int {
  var power = 1
  loop {
    if [1, 2, 5].first_where(digit => digit * power >= least) is some(digit) {
      return digit * power
    }

    power *= 10
  }
}

pub fn Axis.ticks(self) -> List<Int> {
  List.filled_by((@top - @bottom) / @step + 1, i => @bottom + i * @step)
}

// How far down from the top a volume is drawn.
pub fn Axis.depth(self, volume: Int) -> F64 { F64(@top - volume) * 100.0 / F64(@top - @bottom) }

expect Axis.around([228_000, 300_000]).ticks()
  == [200_000, 220_000, 240_000, 260_000, 280_000, 300_000]

expect Axis.around([0]).ticks() == [0, 1]

test "an axis has room for every volume, with a handful of ticks" (volumes: List<u32>) {
  axis = Axis.around(volumes.map(volume => Int(volume)))
  expect volumes.all(volume => 0.0 <= axis.depth(volume) <= 100.0) and axis.ticks().size <= 10
}
