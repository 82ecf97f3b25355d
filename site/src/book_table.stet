// Everyone's offers in a closed round, for officers.
import icons { Icon }
import extra/data_table { column }
import ../../share/amounts { kg, pounds }
import ../../src/book { Entry }
import ./worded_table { WordedTable }

pub view BookTable(number: Int) {
  live entries = Server.book.entries(number)
  live columns = [
    column("boat", "Boat"),
    column("order", "Order made"),
    column("side", "Side"),
    column("limit", "Limit"),
    column("offered", "Offered"),
    column("stood", "Stood"),
    column("traded", "Traded"),
    column("amount", "Money"),
  ]

  <section>
    <hgroup>
      <h2>"Every offer"</h2>
      <p>"Only officers can see this."</p>
    </hgroup>
    <WordedTable
      records={@entries}
      id_of={entry => "{entry.order}"}
      columns={@columns}
      texts_of={entry => @columns.map(it => cell_text(entry, it.field))}
      label="Offers"
      empty="Nobody made an offer."
    >
      view buttons() {
        <a class="button" href="/rounds/{number}/offers.csv" download="">
          <Icon name={icons.download}/>"Download CSV"
        </a>
      }
      view cell(entry, field) {
        text = cell_text(entry, field)
        match field {
          "boat" => <a href="/fleet/{entry.owner_id}">{text}</a>
          "side" => <span class="side-text {entry.side.name}">{text}</span>
          "stood" if not entry.why_cut.is_empty() => {
            "{kg(entry.stood)} " <small class="why-cut muted">{entry.why_cut}</small>
          }
          else => "{text}"
        }
      }
    </WordedTable>
  </section>
}

fn cell_text(entry: Entry, field: Str) -> Text {
  match field {
    "boat" => "{entry.boat} ({entry.registration})"
    "order" => "{entry.order}"
    "side" => entry.side.label()
    "limit" => pounds(entry.limit)
    "offered" => kg(entry.offered)
    "stood" => "{kg(entry.stood)} {entry.why_cut}".trim()
    "traded" => kg(entry.traded)
    else => money_due(entry)
  }
}

fn money_due(entry: Entry) -> Text {
  if entry.traded == 0 { return "–" }
  "{if entry.side is :take_on { "Pays" } else { "Receives" }} {pounds(entry.amount)}"
}
