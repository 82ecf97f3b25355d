// What the scenes share.
import test_tabs { BrowserTab, css }
import server/scenarios { TestClient }
import ./account { joined }
import ./fleet
import ./people { id_of }

// Has someone join, and registers a boat for them. Ann's is the "ann's boat", or "PD ann".
pub fn owner(office: TestClient, name: Str) -> TestClient {
  client = joined(name)
  details = fleet.Details { name: "{name}'s boat", registration: "PD {name}" }
  office.send(Server.fleet.register(id_of(office, name), details))
  client
}

// Returns a table's rows as the page shows them, with " | " between the cells.
pub fn table_rows(tab: BrowserTab, label: Str) -> List<Text> {
  table = "table[aria-label=\"{label}\"]"
  cells = tab.texts(css("{table} tbody tr > *"))
  var rows = List<Text>()
  for row in cells.chunks(tab.count(css("{table} thead th"))) { rows.push(row.join(" | ")) }
  rows
}
