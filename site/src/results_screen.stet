// Every round that's over.
import locale
import extra/data_table { column }
import ../../share/amounts { kg, pounds }
import ../../src/market { PastRound }
import ../../src/quota
import ./layout { Shell }
import ./worded_table { WordedTable }

view ResultsScreen() at "/results" in Shell {
  live past = await Server.market.past_rounds()
  live totals = await Server.quota.round_totals()
  live my_changes = Map.of(@totals, total => (total.round, total.change))
  live columns = [
    column("species", "Species", filter: true),
    column("number", "Round"),
    column("ended_at", "Ended"),
    column("price", "Price per kg"),
    column("kilograms", "Traded"),
    column("mine", "Your result", hidden: @totals.is_empty(), has_data: false),
  ]

  <title>"Results"</title>
  <header>
    <hgroup>
      <h1>"Results"</h1>
      <p>"Open a round to see its chart of supply and demand."</p>
    </hgroup>
  </header>
  <WordedTable
    records={@past}
    id_of={round => "{round.number}"}
    columns={@columns}
    texts_of={
      round => @columns.map(it => cell_text(round, @my_changes.get(round.number), it.field))
    }
    label="Results"
    empty="No round has closed yet."
  >
    view cell(round, field) {
      change = @my_changes.get(round.number)
      text = cell_text(round, change, field)
      match field {
        "species" => <a class="row-link" href="/rounds/{round.number}">{text}</a>
        "price" => if round.price is none {
          <span class="muted">{text}</span>
        } else {
          <strong>{text}</strong>
        }
        "mine" => <span class={change_class(change)}>{text}</span>
        else => "{text}"
      }
    }
  </WordedTable>
}

// `change` is what the round did to the reader's quota, if they traded in it.
fn cell_text(round: PastRound, change: Int?, field: Str) -> Text {
  match field {
    "species" => round.species
    "number" => "{round.number}"
    "ended_at" => locale.moment_date(round.ended_at)
    "price" => match round.price {
      some(price) => pounds(price)
      none => if round.is_canceled { "Canceled" } else { "No trade" }
    }
    "kilograms" => kg(round.kilograms)
    else => match change {
      some(kilograms) if kilograms < 0 => "Leased out {kg(-kilograms)}"
      some(kilograms) => "Took on {kg(kilograms)}"
      none => "–"
    }
  }
}

fn change_class(change: Int?) -> Literal {
  kilograms = change else return "muted"
  if kilograms < 0 { "side-text lease_out" } else { "side-text take_on" }
}
