// Everyone's offers in a closed round, for officers.
import icons { Icon }
import extra/data_table { column, Column }
import ../../share/amounts { kg, pounds }
import ../../src/book { Entry }
import ./worded_table { WordedTable }

pub view BookTable(number: Int) {
  live entries = Server.book.entries(number)

  <section>
    <hgroup>
      <h2>"Every offer"</h2>
      <p>"Only officers can see this."</p>
    </hgroup>
    <WordedTable
      records={@entries}
      id_of={entry => "{entry.order}"}
      columns={BookColumn.all}
      layout_of={layout}
      text_of={((entry, shown)) => cell_text(entry, shown)}
      label="Offers"
      empty="Nobody made an offer."
    >
      view buttons() {
        <a class="button" href="/rounds/{number}/offers.csv" download="">
          <Icon name={icons.download}/>"Download CSV"
        </a>
      }
      view cell(entry, shown, text) {
        match shown {
          :boat => <a href="/fleet/{entry.owner_id}">{text}</a>
          :side => <span class="side-text {entry.side.name}">{text}</span>
          :stood if not entry.why_cut.is_empty() => {
            "{kg(entry.stood)} " <small class="why-cut muted">{entry.why_cut}</small>
          }
          else => "{text}"
        }
      }
    </WordedTable>
  </section>
}

type BookColumn = boat | order | side | limit | offered | stood | traded | money

fn layout(shown: BookColumn) -> Column {
  match shown {
    :boat => column("boat", "Boat")
    :order => column("order", "Order made")
    :side => column("side", "Side")
    :limit => column("limit", "Limit")
    :offered => column("offered", "Offered")
    :stood => column("stood", "Stood")
    :traded => column("traded", "Traded")
    :money => column("amount", "Money")
  }
}

fn cell_text(entry: Entry, shown: BookColumn) -> Text {
  match shown {
    :boat => "{entry.boat} ({entry.registration})"
    :order => "{entry.order}"
    :side => entry.side.label()
    :limit => pounds(entry.limit)
    :offered => kg(entry.offered)
    :stood => "{kg(entry.stood)} {entry.why_cut}".trim()
    :traded => kg(entry.traded)
    :money => money_due(entry)
  }
}

fn money_due(entry: Entry) -> Text {
  if entry.traded == 0 { return "–" }
  "{if entry.side is :take_on { "Pays" } else { "Receives" }} {pounds(entry.amount)}"
}
