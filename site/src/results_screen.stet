// Every round that's over.
import locale
import extra/data_table { column, Column }
import ../../share/amounts { kg, pounds }
import ../../src/market { PastRound }
import ../../src/quota
import ./layout { Shell }
import ./worded_table { WordedTable }

view ResultsScreen() at "/results" in Shell {
  live past = await Server.market.past_rounds()
  live totals = await Server.quota.round_totals()
  live my_changes = Map.of(@totals, total => (total.round, total.change))

  <title>"Results"</title>
  <header>
    <hgroup>
      <h1>"Results"</h1>
      <p>"Open a round to see its chart of supply and demand."</p>
    </hgroup>
  </header>
  <WordedTable
    records={@past}
    id_of={round => "{round.number}"}
    columns={ResultsColumn.all}
    layout_of={shown => layout(shown, has_traded: not @totals.is_empty())}
    text_of={((round, shown)) => cell_text(round, @my_changes.get(round.number), shown)}
    label="Results"
    empty="No round has closed yet."
  >
    view cell(round, shown, text) {
      match shown {
        :species => <a class="row-link" href="/rounds/{round.number}">{text}</a>
        :price => if round.price is none {
          <span class="muted">{text}</span>
        } else {
          <strong>{text}</strong>
        }
        :mine => <span class={change_class(@my_changes.get(round.number))}>{text}</span>
        else => "{text}"
      }
    }
  </WordedTable>
}

type ResultsColumn = species | round | ended | price | traded | mine

fn layout(shown: ResultsColumn, has_traded: Bool) -> Column {
  match shown {
    :species => column("species", "Species", filter: true)
    :round => column("number", "Round")
    :ended => column("ended_at", "Ended")
    :price => column("price", "Price per kg")
    :traded => column("kilograms", "Traded")
    :mine => column("mine", "Your result", hidden: not has_traded, has_data: false)
  }
}

// `change` is what the round did to the reader's quota, if they traded in it.
fn cell_text(round: PastRound, change: Int?, shown: ResultsColumn) -> Text {
  match shown {
    :species => round.species
    :round => "{round.number}"
    :ended => locale.moment_date(round.ended_at)
    :price => match round.price {
      some(price) => pounds(price)
      none => if round.is_canceled { "Canceled" } else { "No trade" }
    }
    :traded => kg(round.kilograms)
    :mine => match change {
      some(kilograms) if kilograms < 0 => "Leased out {kg(-kilograms)}"
      some(kilograms) => "Took on {kg(kilograms)}"
      none => "–"
    }
  }
}

fn change_class(change: Int?) -> Literal {
  kilograms = change else return "muted"
  if kilograms < 0 { "side-text lease_out" } else { "side-text take_on" }
}
