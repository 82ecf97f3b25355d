// Every round that's over.
import locale
import extra/data_table
import extra/data_table { DataTable, column }
import ../../share/amounts { kg, pounds }
import ../../src/market { PastRound }
import ../../src/quota
import ./layout { Shell }

view ResultsScreen() at "/results" in Shell {
  live past = await Server.market.past_rounds()
  live totals = await Server.quota.round_totals()
  live my_changes = Map.of(@totals, total => (total.round, total.change))
  live columns = [
    column("species", "Species", filter: true),
    column("number", "Round"),
    column("ended_at", "Ended"),
    column("price", "Price per kg"),
    column("kilograms", "Traded"),
    column("mine", "Your result", hidden: @totals.is_empty(), has_data: false),
  ]
  live table = data_table.table(@past, round => "{round.number}", @columns)

  <title>"Results"</title>
  <header>
    <hgroup>
      <h1>"Results"</h1>
      <p>"Open a round to see its chart of supply and demand."</p>
    </hgroup>
  </header>
  <DataTable table={@table} label="Results" empty="No round has closed yet.">
    view cell(round, field) {
      match field {
        "species" => <a class="row-link" href="/rounds/{round.number}">{round.species}</a>
        "number" => "{round.number}"
        "ended_at" => "{locale.moment_date(round.ended_at)}"
        "price" => <PriceCell round={round}/>
        "kilograms" => "{kg(round.kilograms)}"
        else => <OwnChange change={@my_changes.get(round.number)}/>
      }
    }
  </DataTable>
}

view PriceCell(round: PastRound) {
  if round.price is some(price) {
    <strong>{pounds(price)}</strong>
  } else {
    <span class="muted">
      if round.is_canceled { "Canceled" } else { "No trade" }
    </span>
  }
}

view OwnChange(change: Int?) {
  match change {
    some(kilograms) if kilograms < 0 => <span class="side-text lease_out">
      "Leased out {kg(-kilograms)}"
    </span>
    some(kilograms) => <span class="side-text take_on">"Took on {kg(kilograms)}"</span>
    none => <span class="muted">"–"</span>
  }
}
