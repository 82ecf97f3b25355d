// A boat's quota, as its owner and the officers both see it.
import locale
import extra/data_table { column, Column }
import ../../share/amounts { held_or_owed, kg, pounds, signed_kg }
import ../../src/statements { Holding, Line }
import ./worded_table { WordedTable }

pub view Holdings(holdings: List<Holding>) {
  if not holdings.is_empty() {
    <dl class="stats holdings">
      for holding in holdings {
        <div>
          <dt>{holding.species}</dt>
          <dd>{kg(holding.kilograms)}</dd>
          if holding.owed > 0 { <dd class="danger">"{kg(holding.owed)} owed"</dd> }
        </div>
      }
    </dl>
  }
}

// `controls` is drawn after what each line says.
pub view StatementTable(lines: List<Line>, controls: view(Line) = view(_line) {}) {
  <h2>"Statement"</h2>
  <WordedTable
    records={lines}
    id_of={line => "{line.number}"}
    columns={StatementColumn.all}
    layout_of={layout}
    text_of={((line, shown)) => cell_text(line, shown)}
    label="Statement"
    class="statement"
    empty="The office hasn't given this boat any quota yet."
  >
    view cell(line, shown, text) {
      if shown is :why {
        <CauseText line={line}/> controls(line)
      } else {
        "{text}"
      }
    }
  </WordedTable>
}

type StatementColumn = date | species | why | change | balance

fn layout(shown: StatementColumn) -> Column {
  match shown {
    // Lines can share a moment, and the clock can be set back, so only their numbers are in order.
    :date => column("number", "Date", searchable: false)
    :species => column("species", "Species", filter: true)
    :why => column("why", "What happened", cell_class: "wrap", has_data: false)
    :change => column("change", "Change")
    :balance => column("balance", "Balance", sortable: false)
  }
}

fn cell_text(line: Line, shown: StatementColumn) -> Text {
  match shown {
    :date => locale.moment_date(line.at)
    :species => line.species
    :why => "{wording(line).join(" ")} {if line.is_voided { voided_mark } else { "" }}"
    :change => signed_kg(line.change)
    :balance => held_or_owed(line.balance)
  }
}

const voided_mark = "Voided"

// What happened, and then which officer did it, or in which round.
fn wording(line: Line) -> [Text; 2] {
  match line.cause {
    :adjusted(reason, officer) => [reason, "({officer})"]
    :landed(date, officer) => ["Landed on {locale.date(date)}, note {line.note}", "({officer})"]
    :voided(reason, officer) => ["Voided the landing on note {line.note}: {reason}", "({officer})"]
    :lapsed(officer) => ["Lapsed at the year's end", "({officer})"]
    :traded(round, price) => {
      verb = if line.change < 0 { "Leased out" } else { "Took on" }
      ["{verb} at {pounds(price)}, for {pounds(price * line.change.abs())}, in", "round {round}"]
    }
  }
}

view CauseText(line: Line) {
  [what, source] = wording(line)

  <span>
    "{what} "
    if line.cause is :traded(round, _) {
      <a href="/rounds/{round}">{source}</a>
    } else {
      <span class="muted">{source}</span>
    }
  </span>
  if line.is_voided { " " <span class="badge warning">{voided_mark}</span> }
}
