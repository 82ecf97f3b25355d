// A closed round's chart, and the figures behind it.
import extra/data_table
import extra/data_table { column }
import ../../share/amounts { kg, pounds }
import ../../share/terms { Level, Money, Price, Side }
import ./plot { Plot }

// `price` is none if no offers met.
pub view SupplyAndDemand(levels: List<Level>, price: Price?) {
  live chosen: Level? = levels.first_where(level => price == level.price)

  <section>
    <hgroup>
      <h2>"Supply and demand"</h2>
      <p class="reasoning">{reasoning(levels, @chosen)}</p>
    </hgroup>
    <Chart levels={levels} chosen={@chosen}/>
    <details>
      <summary>"See the figures at each price"</summary>
      <LevelTable levels={levels} price={price}/>
    </details>
  </section>
}

fn reasoning(levels: [Level], chosen: Level?) -> Text {
  level = chosen else return "At no price was there both quota on offer and someone to take it."
  totals =
    "At {pounds(level.price)}, {kg(level.supply)} were on offer and {kg(level.demand)} were wanted."
  if levels.count(it => it.tradable() == level.tradable()) == 1 {
    return "{totals} Every other offered price would have traded less."
  }

  "{totals} No price would have traded more, and it's the lowest of those that trade as much."
}

view Chart(levels: List<Level>, chosen: Level?) {
  live plot = Plot.of(levels, chosen)

  <figure class="card">
    <figcaption class="row">
      <span class="key lease_out">"Supply: offers to lease out"</span>
      <span class="key take_on">"Demand: offers to take on"</span>
      if chosen is some(level) {
        <span class="key settled">"Traded: {kg(level.tradable())} at {pounds(level.price)}"</span>
      }
    </figcaption>
    <div class="plot" role="img" aria-label="A chart of the figures at each price, which follow it">
      for pence in @plot.price.ticks() key pence {
        <span class="price-tick" style.bottom="{@plot.price.percent(pence)}%">
          <span>{pounds(Money.units(pence))}</span>
        </span>
      }
      for weight in @plot.weight.ticks() key weight {
        <span class="weight-tick" style.left="{@plot.weight.percent(weight)}%">
          {weight.with_commas()}
        </span>
      }
      <svg viewBox="0 0 100 100" preserveAspectRatio="none">
        for side in Side.all key side {
          <polyline class={side.name} points={@plot.line(levels, side)}/>
        }
      </svg>
      if chosen is some(level) { <Crossing plot={@plot} level={level}/> }
    </div>
    <small class="muted">
      "Price per kg, against the total kilograms offered."
      if @plot.is_cropped { " Offers far from the price run off the chart." }
    </small>
  </figure>
}

// A box from the origin, whose far corner is where the round settled.
view Crossing(plot: Plot, level: Level) {
  <div
    class="crossing"
    style.width="{plot.weight.percent(level.tradable()).round_to(1)}%"
    style.height="{plot.price.percent(level.price.units).round_to(1)}%"
  ></div>
}

view LevelTable(levels: List<Level>, price: Price?) {
  live columns = [
    column("price", "Price"),
    column("supply", "On offer"),
    column("demand", "Wanted"),
    column("tradable", "Would trade", numeric: true, has_data: false),
  ]
  live table = data_table.table(levels, level => "{level.price}", @columns)

  <data_table.Table table={@table} label="Prices" cards={false}>
    view cell(level, field) {
      match field {
        "price" => <span class.chosen-price={price == level.price}>{pounds(level.price)}</span>
        "supply" => "{kg(level.supply)}"
        "demand" => "{kg(level.demand)}"
        else => "{kg(level.tradable())}"
      }
    }
  </data_table.Table>
  if @table.page_count > 1 {
    <data_table.Footer table={@table} label="Pages of prices"/>
  }
}
