// Everyone's offers in a closed round, for officers.
import icons { Icon }
import extra/data_table
import extra/data_table { DataTable, column }
import ../../share/amounts { kg, pounds }
import ../../src/book { Entry }

pub view BookTable(number: Int) {
  live entries = Server.book.entries(number)
  live columns = [
    column("boat", "Boat", also_shows: ["registration"]),
    column("order", "Order made"),
    column("side", "Side"),
    column("limit", "Limit"),
    column("offered", "Offered"),
    column("stood", "Stood", also_shows: ["why_cut"]),
    column("traded", "Traded"),
    column("amount", "Money"),
  ]
  live table = data_table.table(@entries, entry => "{entry.order}", @columns)

  <section>
    <hgroup>
      <h2>"Every offer"</h2>
      <p>"Only officers can see this."</p>
    </hgroup>
    <DataTable table={@table} label="Offers" empty="Nobody made an offer.">
      view buttons() {
        <a class="button" href="/rounds/{number}/offers.csv" download="">
          <Icon name={icons.download}/>"Download CSV"
        </a>
      }
      view cell(entry, field) {
        match field {
          "boat" => <a href="/fleet/{entry.owner_id}">"{entry.boat} ({entry.registration})"</a>
          "order" => "{entry.order}"
          "side" => <span class="side-text {entry.side.name}">{entry.side.label()}</span>
          "limit" => "{pounds(entry.limit)}"
          "offered" => "{kg(entry.offered)}"
          "stood" => {
            "{kg(entry.stood)}"
            if not entry.why_cut.is_empty() {
              " " <small class="why-cut muted">{entry.why_cut}</small>
            }
          }
          "traded" => "{kg(entry.traded)}"
          else => "{money_due(entry)}"
        }
      }
    </DataTable>
  </section>
}

fn money_due(entry: Entry) -> Text {
  if entry.traded == 0 { return "–" }
  "{if entry.side is :take_on { "Pays" } else { "Receives" }} {pounds(entry.amount)}"
}
