// A boat's quota, as its owner and the officers both see it.
import locale
import extra/data_table
import extra/data_table { DataTable, column }
import ../../share/amounts { held_or_owed, kg, pounds, signed_kg }
import ../../src/quota { Holding, Line }

pub view Holdings(holdings: List<Holding>) {
  if not holdings.is_empty() {
    <dl class="stats holdings">
      for holding in holdings {
        <div>
          <dt>{holding.species}</dt>
          <dd>{kg(holding.kilograms)}</dd>
          if holding.owed > 0 { <dd class="danger">"{kg(holding.owed)} owed"</dd> }
        </div>
      }
    </dl>
  }
}

// `controls` is drawn after what each line says.
pub view StatementTable(lines: List<Line>, controls: view(Line) = view(_line) {}) {
  live columns = [
    // Lines can share a moment, and the clock can be set back, so only their numbers are in order.
    column("number", "Date", searchable: false, also_shows: ["at"]),
    column("species", "Species", filter: true),
    column("why", "What happened", cell_class: "wrap", also_shows: ["note"], has_data: false),
    column("change", "Change"),
    column("balance", "Balance", sortable: false),
  ]
  live table = data_table.table(lines, line => "{line.number}", @columns)

  <h2>"Statement"</h2>
  <DataTable
    table={@table}
    label="Statement"
    class="statement"
    empty="The office hasn't given this boat any quota yet."
  >
    view cell(line, field) {
      match field {
        "number" => "{locale.moment_date(line.at)}"
        "species" => "{line.species}"
        "why" => { <CauseText line={line}/> controls(line) }
        "change" => "{signed_kg(line.change)}"
        else => "{held_or_owed(line.balance)}"
      }
    }
  </DataTable>
}

view CauseText(line: Line) {
  match line.cause {
    :adjusted(reason, officer) => <Signed text={reason} officer={officer}/>
    :landed(date, officer) => {
      <Signed text="Landed on {locale.date(date)}, note {line.note}" officer={officer}/>
      if line.is_voided { " " <span class="badge warning">"Voided"</span> }
    }
    :voided(reason, officer) => <Signed
      text="Voided the landing on note {line.note}: {reason}"
      officer={officer}
    />
    :lapsed(officer) => <Signed text="Lapsed at the year's end" officer={officer}/>
    :traded(round, price) => {
      verb = if line.change < 0 { "Leased out" } else { "Took on" }
      <span>
        "{verb} at {pounds(price)}, for {pounds(price * line.change.abs())}, in "
        <a href="/rounds/{round}">"round {round}"</a>
      </span>
    }
  }
}

view Signed(text: Str, officer: Str) {
  <span>{text} <span class="muted">" ({officer})"</span></span>
}
