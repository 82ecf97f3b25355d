// What the scenes share.
import calls { Seen }
import test_tabs { BrowserTab, css, open_blank_tab }
import time
import unicode
import server/scenarios { TestClient, wait }
import ../share/terms { Kilograms, Price, Terms }
import ./account { joined, sign_in_by_form, signed_in }
import ./fleet
import ./landings
import ./market
import ./offers
import ./people { id_of }
import ./quota
import ./rounds
import ./species
import ./upload
import ./years
import ./state
import ./statements

// Has someone join, and registers a boat for them. Ann's is the "ann's boat", or "PD ann".
pub fn owner(office: TestClient, name: Str) -> TestClient {
  boat_owner(office, name, fleet.Details { name: "{name}'s boat", registration: "PD {name}" })
}

fn boat_owner(office: TestClient, name: Str, details: fleet.Details) -> TestClient {
  client = joined(name)
  office.send(Server.fleet.register(id_of(office, name), details))
  client
}

// Returns the species' id.
pub fn add_species(office: TestClient, name: Str) -> Int {
  office.send(Server.species.add(name))
  office.send(Server.species.list()).size
}

pub fn grant(office: TestClient, name: Str, species: Int, kilograms: Kilograms) {
  entry = quota.NewAdjustment {
    species_id: species,
    direction: :add,
    kilograms,
    reason: "This year's allowance",
  }

  office.send(Server.quota.adjust(id_of(office, name), entry))
}

// Deducts cod. That's an adjustment, and not a landing.
pub fn deduct(
  office: TestClient,
  name: Str,
  kilograms: Kilograms,
  reason: state.Reason = "Penalty",
) {
  entry = quota.NewAdjustment { species_id: 1, direction: :deduct, kilograms, reason }
  office.send(Server.quota.adjust(id_of(office, name), entry))
}

pub fn january(day: Int) -> time.Date { time.Date.of(2027, 1, day) else panic("that's a date") }

// Records a landing that's dated January 4. Species 1 is cod.
pub fn land(office: TestClient, name: Str, note: Str, kilograms: Kilograms, species: Int = 1) {
  entry = landings.NewLanding { note, date: january(4), species_id: species, kilograms }
  office.send(Server.landings.record(id_of(office, name), entry))
}

// A file of landings with these rows.
pub fn sales(rows: [Text]) -> Text {
  "Note,Date,Registration,Species,Kilograms\n{rows.map(row => "{row}\n").join("")}"
}

pub fn csv_file(text: Str) -> calls.Upload<10_000_000> {
  calls.Upload { client_file_name: "week.csv", client_content_type: "text/csv", bytes: text.bytes }
}

pub fn send_rows(office: TestClient, rows: [Text]) -> upload.Outcome {
  office.send(Server.upload.send(csv_file(sales(rows))))
}

// Voids the posting with this number, counting a boat's landings, voidings and lapses from 1.
pub fn void(office: TestClient, name: Str, number: Int) {
  office.send(Server.landings.void(id_of(office, name), number, "Misread"))
}

pub fn end_year(office: TestClient, species: Int) {
  office.send(Server.years.end(Seen.of(office.send(Server.years.figures(species)))))
}

// What an owner is told that they hold of a species, and that they owe.
pub fn held_and_owed(owner: TestClient, species: Int = 1) -> (Int, Int) {
  holdings = owner.send(Server.quota.mine())?.holdings else []
  holding = holdings.first_where(it => it.species_id == species) else return (0, 0)
  (holding.kilograms, holding.owed)
}

// The lines of an owner's own statement, from the newest.
pub fn statement_lines(owner: TestClient) -> List<statements.Line> {
  owner.send(Server.quota.mine())?.lines else []
}

// An owner's statement's balances for cod, from the oldest.
pub fn balances(owner: TestClient) -> List<Int> {
  statement_lines(owner).reversed().filter(line => line.species == "Cod").map(line => line.balance)
}

// A change to an owner's account that has their offers lapse.
pub type Bar = made_officer | made_admin | disabled

pub fn impose(office: TestClient, name: Str, bar: Bar) {
  id = id_of(office, name)
  match bar {
    :made_officer => office.send(Server.people.set_role(id, :officer))
    :made_admin => office.send(Server.people.set_role(id, :admin))
    :disabled => office.send(Server.people.set_disabled(id, true))
  }
}

// Undoes any of those, and signs the owner in again.
pub fn restore(office: TestClient, name: Str) -> TestClient {
  id = id_of(office, name)
  office.send(Server.people.set_disabled(id, false))
  office.send(Server.people.set_role(id, :owner))
  signed_in(name)
}

// Opens a round that closes in a day, and returns its number.
pub fn open_round(office: TestClient, species: Int) -> Int {
  office.send(Server.rounds.open(species, Clock.now() + 24h))
}

pub fn lease(kilograms: Kilograms, limit: Price) -> Terms {
  Terms { side: :lease_out, kilograms, limit }
}

pub fn want(kilograms: Kilograms, limit: Price) -> Terms {
  Terms { side: :take_on, kilograms, limit }
}

// Three owners for a scene about a round, which is already under way.
pub type Traders {
  pub office: TestClient,
  pub ann: TestClient,
  pub bo: TestClient,
  pub cy: TestClient,
}

// Round 1 is open, for cod. Ann and Bo each hold 1,000 kg of it, and Cy has none.
pub fn traders_in_open_round() -> Traders {
  office = signed_in("admin")
  (ann, bo, cy) = (owner(office, "ann"), owner(office, "bo"), owner(office, "cy"))
  cod = add_species(office, "Cod")
  for name in ["ann", "bo"] { grant(office, name, cod, 1_000) }
  _ = open_round(office, cod)
  Traders { office, ann, bo, cy }
}

// At £2.50, 900 kg are on offer and 800 are wanted, which beats the 500 at £2.00 and 600 at £3.00.
pub fn traders_with_offers() -> Traders {
  people = traders_in_open_round()
  people.ann.send(Server.offers.make(1, lease(500, 2.00)))
  people.bo.send(Server.offers.make(1, lease(400, 2.50)))
  people.bo.send(Server.offers.make(1, lease(300, 3.20)))
  people.cy.send(Server.offers.make(1, want(600, 3.00)))
  people.cy.send(Server.offers.make(1, want(200, 2.50)))
  people.cy.send(Server.offers.make(1, want(900, 2.00)))
  people
}

// Three named boats, for a scene that gives out its own quota and opens its own rounds.
pub type Fleet {
  pub office: TestClient,
  pub tern: TestClient,
  pub skua: TestClient,
  pub petrel: TestClient,
}

// Cod and hake are listed, as species 1 and 2. There's no round, and nobody has any quota.
pub fn fleet_without_quota() -> Fleet {
  office = signed_in("admin")
  for name in ["Cod", "Hake"] { _ = add_species(office, name) }
  tern = boat_owner(office, "tern", fleet.Details { name: "Tern", registration: "PD 340" })
  skua = boat_owner(office, "skua", fleet.Details { name: "Skua", registration: "PD 12" })
  petrel = boat_owner(office, "petrel", fleet.Details { name: "Petrel", registration: "PD 9" })
  Fleet { office, tern, skua, petrel }
}

// The round as an officer who is about to decide on it sees it now.
pub fn seen_round(office: TestClient, number: Int) -> Seen<market.Round> {
  Seen.of(office.send(Server.market.round(number)))
}

pub fn close_round(office: TestClient, number: Int) {
  office.send(Server.rounds.close(seen_round(office, number)))
}

pub fn cancel_round(office: TestClient, number: Int) {
  office.send(Server.rounds.cancel(seen_round(office, number), "Storm"))
}

// Signs someone in, in a browser of their own that has this language and time zone.
pub fn tab_abroad(name: Str, language: Str, zone: Str) -> BrowserTab {
  tab = open_blank_tab(browser: "{name} abroad")
  tab.set_language(language)
  tab.set_time_zone(zone)
  tab.visit("/")
  sign_in_by_form(tab, name, "a-password")
  tab
}

// Returns a table's rows as the page shows them, with " | " between the cells.
pub fn table_rows(tab: BrowserTab, label: Str) -> List<Text> {
  table = "table[aria-label=\"{label}\"]"
  cells = tab.texts(css("{table} tbody tr > *"))
  var rows = List<Text>()
  for row in cells.chunks(tab.count(css("{table} thead th"))) { rows.push(row.join(" | ")) }
  rows
}

// Returns the rows that a table's search finds.
pub fn search(tab: BrowserTab, label: Str, typed: Str) -> List<Text> {
  tab.type(css("input[type=search]"), typed)
  wait(1s)
  if tab.screen().contains("No results") { [] } else { table_rows(tab, label) }
}

// People whose pages write dates and numbers in different ways.
pub table Reader | language: Str | zone: Str {
  scot           | "en-GB"       | "Europe/London"
  german         | "de-DE"       | "Pacific/Honolulu"
  french         | "fr-FR"       | "Europe/Paris"
  egyptian       | "ar-EG"       | "Africa/Cairo"
}

pub fn Reader.tab(self, name: Str, address: Str) -> BrowserTab {
  tab = tab_abroad(name, @language, @zone)
  tab.visit(address)
  tab
}

// Searches for each cell's text, as it's shown and in capitals, and expects to find its row.
pub fn expect_search_finds_all(tab: BrowserTab, label: Str) {
  rows = table_rows(tab, label)
  expect rows.size > 1
  for cell in Set.of(rows.flat_map(row => row.split_text(" | ").list().map(it => Text(it)))) {
    shown = cell.strip_suffix("Void") else cell  // That's a button.
    for typed in Set.of([Text(shown), unicode.upper(shown)]) {
      found = search(tab, label, typed)
      expect rows.filter(row => row.contains(shown) and not found.has(row)) == []
    }
  }
}

// What someone might type, or paste, between two words.
pub table Gap | text: Str {
  space       | " "
  two_spaces  | "  "
  tab         | "\t"
  no_break    | "\u{a0}"
  narrow      | "\u{202f}"
  hidden_mark | "\u{200b} "
  hyphen      | "-"
  hard_hyphen | "\u{2011}"
  long_dash   | "–"
  dot         | "."
  nothing     | ""
}

// One way to write a name such as "Pé 3".
pub data Spelling { gap: Gap, is_capitals: Bool, is_accent_apart: Bool, has_trailing_space: Bool }

pub fn Spelling.of(self, number: Int) -> Text {
  word = if @is_accent_apart { "Pe\u{301}" } else { "Pé" }
  name: Text = "{word}{@gap.text}{number}{if @has_trailing_space { " " } else { "" }}"
  if @is_capitals { unicode.upper(name) } else { name }
}
