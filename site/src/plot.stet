// The geometry of the chart of supply and demand. Weight runs across it in kilograms, and price
// runs up it in pence. Positions are percentages, so that it can be drawn at any size.
import ../../share/terms { Level, Side }

pub data Axis { low: Int, high: Int, step: Int }

// Returns an axis of about five round steps that covers these values.
pub fn Axis.covering(low: Int, high: Int) -> Axis {
  step = round_step((high - low).ceil_div(5))
  start = low.floor_div(step) * step
  Axis { low: start, high: max(high.ceil_div(step) * step, start + step), step }
}

// The smallest of 1, 2, 5, 10, 20 and so on that's at least `least`.
fn round_step(least: Int) -> Int {
  var scale = 1
  while 5 * scale < least { scale *= 10 }
  if scale >= least { scale } else if 2 * scale >= least { 2 * scale } else { 5 * scale }
}

pub fn Axis.ticks(self) -> List<Int> {
  List.filled_by((@high - @low) / @step + 1, i => @low + i * @step)
}

// A value that's off the axis is put just past its end, where the drawing is clipped.
pub fn Axis.percent(self, value: Int) -> F64 {
  (F64(value - @low) * 100.0 / F64(@high - @low)).clamp(-5.0, 105.0)
}

pub data Plot { weight: Axis, price: Axis, is_cropped: Bool }

// `chosen` is the level at which the round settled. One huge or wildly priced offer would squash
// the crossing into a corner, so the plot stops at a few times that level's weight and price.
pub fn Plot.of(levels: [Level], chosen: Level?) -> Plot {
  most_weight = levels.map(it => max(it.supply, it.demand)).max() else 0
  lowest: Int = levels.first()?.price.units else 0
  highest: Int = levels.last()?.price.units else 0
  (weight_shown, highest_shown) = match chosen {
    some(level) => (min(most_weight, 5 * level.tradable()), min(highest, 3 * level.price.units))
    none => (most_weight, highest)
  }

  // The margins keep the first and last steps off the frame.
  margin = (highest_shown - lowest) / 20 + 1
  weight = Axis.covering(0, weight_shown + 1)
  price = Axis.covering(max(0, lowest - margin), highest_shown + margin)
  Plot { weight, price, is_cropped: most_weight > weight.high or highest > price.high }
}

// Returns the corners of one side's staircase as (kilograms, pence), from its best price on. Each
// flat step is the weight that was offered at that price.
pub fn staircase(levels: [Level], side: Side) -> List<(Int, Int)> {
  totals = match side {
    :lease_out => levels.map(it => (it.supply, it.price))
    :take_on => levels.reversed().map(it => (it.demand, it.price))
  }

  var corners = List<(Int, Int)>(), reached = 0
  for (total, price) in totals {
    if total == reached { continue }
    corners.push((reached, price.units))
    corners.push((total, price.units))
    reached = total
  }

  corners
}

// The points of one side's line. It ends by leaving the plot, since no price would bring out more.
pub fn Plot.line(self, levels: [Level], side: Side) -> Text {
  var corners = staircase(levels, side)
  (total, _) = corners.last() else return ""
  corners.push(
    (
      total,
      if side is :lease_out { max(@price.high, corners[corners.size - 1].1) } else { @price.low },
    )
  )
  corners
    .map(
      ((
        kilograms,
        pence,
      )) => "{@weight.percent(kilograms).to_fixed(1)},{(100.0 - @price.percent(pence)).to_fixed(1)}"
    )
    .join(" ")
}
