// How a species' price has moved. Each view takes its recent prices, with the newest first.
import locale
import ../../share/amounts { pounds }
import ../../src/market { PricePoint }

pub view PriceChange(points: List<PricePoint>) {
  <small class="price-change">
    if points is [latest, previous, ..] {
      change = latest.price - previous.price
      if change == 0 {
        "The same as last time"
      } else {
        "{if change > 0 { "▲ Up" } else { "▼ Down" }} {pounds(change.abs())} from last time"
      }
    } else {
      "The first price"
    }
  </small>
}

pub view Sparkline(points: List<PricePoint>) {
  if points.size > 1 {
    <svg class="sparkline" viewBox="-2 -2 104 34" width="104" height="34" aria-hidden="true">
      <polyline
        points={spark_points(points)}
        fill="none"
        stroke="var(--primary-text)"
        stroke-width="2"
        stroke-linejoin="round"
      />
    </svg>
  }
}

// The line fills a box of 100 by 30, from the oldest price on the left.
fn spark_points(points: [PricePoint]) -> Text {
  pence: List<Int> = points.reversed().map(point => Int(point.price.units))
  (low, high) = (pence.min() else 0, pence.max() else 0)
  corners = List.filled_by(pence.size, i => {
    down = if high == low { 15 } else { (high - pence[i]) * 30 / (high - low) }
    "{i * 100 / (pence.size - 1)},{down}"
  })

  corners.join(" ")
}

pub view RecentPrices(points: List<PricePoint>) {
  <div class="card stack">
    <h2>"Recent prices"</h2>
    <dl class="facts recent-prices">
      for point in points[..min(4, points.size)] {
        <dt><a href="/rounds/{point.round}">{locale.moment_date(point.at)}</a></dt>
        <dd>{pounds(point.price)}</dd>
      }
    </dl>
  </div>
}
