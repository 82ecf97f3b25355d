import calls { Edit }
import tasks
import test_tabs { BrowserTab, css }
import server/saved_state
import server/scenarios { wait }
import ./account { sign_in_by_form, signed_in }
import ./helpers {
  balances, close_round, csv_file, end_year, expect_search_finds_all, Fleet, fleet_without_quota,
  grant, held_and_owed, impose, january, land, lease, open_round, Reader, sales, send_rows,
  statement_lines, table_rows, void, want,
}
import ./main { play }
import ./offers { offers_of }
import ./people { invited }
import ./market
import ./roles { Role }
import ./species

with scenarios

// Tern holds 1,000 kg of cod, and Skua 500.
fn fleet_with_quota() -> Fleet {
  people = fleet_without_quota()
  grant(people.office, "tern", 1, 1_000)
  grant(people.office, "skua", 1, 500)
  people
}

const weeks_rows: List<Text> = [
  "A1,2027-01-04,pd-340,COD,400",
  "A1,2027-01-04,PD 340,Hake,50",
  ",,,,",
  "a1 ,2027-01-04,PD340,Cod,400",
  `"B7, part 2",2027-01-05,PD 12,Cod,100`,
]

fn has_weeks_landings(people: Fleet) -> Bool {
  (balances(people.tern), held_and_owed(people.tern, 2), balances(people.skua))
    == ([1_000, 600], (0, 50), [500, 400])
}

test "a file's new rows are recorded, and sending it again records nothing" {
  play(() => {
    people = fleet_with_quota()
    plain = sales(weeks_rows)
    file = csv_file(each(plain[..], "\u{feff}{plain.replace("\n", "\r\n")}"))
    expect people.office.send(Server.upload.send(file)) == :recorded(3, 1)
    expect people.office.send(Server.upload.send(file)) == :recorded(0, 4)
    expect has_weeks_landings(people)
  })
}

test "a file that two officers send at the same moment is recorded once" {
  play(() => {
    people = fleet_with_quota()
    officers = [copy people.office, invited("olga", :officer).0]
    simulate(only: [], () => {
      told = tasks.map(officers, officer => send_rows(officer, weeks_rows))
      expect told.has(:recorded(3, 1)) and told.has(:recorded(0, 4)) and has_weeks_landings(people)
    })
  })
}

test "a file is recorded in full and once, even if the server crashes or its disk fails" {
  set_time_limit(5m)
  play(() => {
    people = fleet_with_quota()
    _ = simulate(() => people.office.post_call(Server.upload.send(csv_file(sales(weeks_rows)))))
    expect send_rows(people.office, weeks_rows) is :recorded(3, 1) | :recorded(0, 4)
    expect has_weeks_landings(people)
  })
}

const faulty_rows: List<Text> = [
  "C1,2027-01-06,PD 12,Cod,10",
  "A1,2027-01-04,PD 340,Cod,450",
  "",
  "C2,2027-01-06,PD 999,Cod,10",
  "C3,2027-01-06,PD 12,Cod,12.5",
  "C4,2027-02-30,PD 12,Cod,10",
  "C5,2027-01-06,PD 9,Cod,10",
  "C1,2027-01-06,PD 340,Cod,10",
]

fn problems(outcome: Outcome) -> List<(Int, Text)> {
  :refused(listed) = outcome else return []
  listed.map(it => (it.line, copy it.reason))
}

test "if any row can't be recorded, each such row is listed and nothing is saved" {
  play(() => {
    people = fleet_with_quota()
    _ = send_rows(people.office, weeks_rows)
    impose(people.office, "petrel", :made_officer)
    expect problems(send_rows(signed_in("petrel"), faulty_rows)) == [
      (3, "Note A1 already has 400 kg of Cod, landed by PD 340 on 2027-01-04."),
      (5, "No boat is registered as PD 999."),
      (6, "The weight has to be whole kilograms, from 1 to 10000000."),
      (7, "The date has to be a real one, written like 04/01/2027 (day first) or 2027-01-04."),
      (8, "Another officer has to record or void your own boat's landings."),
      (9, "Line 2 has another landing of this species on the same note."),
    ]
    expect has_weeks_landings(people)
  })
}

test "a date can have the day first, and then matches the same date written the other way" {
  play(() => {
    Fleet { office, tern, .. } = fleet_with_quota()
    rows: List<Text> = [
      "A1,04/01/2027,PD 340,Cod,400",
      "A1,2027-01-04,PD 340,Cod,400",
      "A2,13/01/2027,PD 340,Cod,100",
    ]
    expect send_rows(office, rows) == :recorded(2, 1) and held_and_owed(tern) == (500, 0)
    expect send_rows(office, ["A2,2027-01-13,PD 340,Cod,100", rows[0]]) == :recorded(0, 2)
    lines = statement_lines(tern)
    expect lines[..2].map(it => it.cause)
      == [:landed(january(13), "Admin"), :landed(january(4), "Admin")]

    refused = problems(send_rows(office, [
      "B1,01/13/2027,PD 340,Cod,10",
      "B2,29/02/2027,PD 340,Cod,10",
      "B3,4/1/2027,PD 340,Cod,10",
      "B4,04/01/27,PD 340,Cod,10",
      `B5,04/01/2027,PD 340,Cod,"1,200"`,
    ]))
    expect refused.map(((line, reason)) => "{line}: {reason.words().list()[1]}")
      == ["2: date", "3: date", "4: date", "5: date", "6: weight"]
  })
}

fn choose(tab: BrowserTab, name: Str, text: Str) {
  tab.add_file(name, "text/csv", text)
  tab.type(css("input[type=file]"), name)
}

test "the page says what became of each file, and only of the latest" with test_tabs {
  play(() => {
    people = fleet_with_quota()
    tab = people.office.open_tab("/fleet")
    tab.click("Upload landings")
    expect tab.is_visible(
      "Write dates like 04/01/2027, with the day first, or like 2027-01-04. Write weights in plain digits, like 1200."
    )
    choose(tab, "old.csv", "Note,Date,Boat,Species,Weight\n")
    expect tab.screen().contains("these headings: Note,Date,Registration,Species,Kilograms")

    // The officer is told the same if the first reply is lost.
    tab.set_network(each(:ok, :lost_reply(1)))
    choose(tab, "week.csv", sales(weeks_rows))
    wait(10s)
    expect tab.texts(css(".alert")) == ["week.csv: 3 rows recorded, and 1 skipped."]
    expect not tab.screen().contains("old.csv")

    choose(tab, "next.csv", sales(faulty_rows[..4]))
    expect tab.texts(css(".alert")) == [
      "next.csv: nothing was saved, since 2 rows can't be recorded. Correct the file, and upload it again.",
    ]
    expect table_rows(tab, "Rows to correct") == [
      "3 | Note A1 already has 400 kg of Cod, landed by PD 340 on 2027-01-04.",
      "5 | No boat is registered as PD 999.",
    ]
    expect has_weeks_landings(people)
    expect not people.tern.open_tab("/fleet/upload").is_visible("Choose a file")
  })
}

test "the search finds a row to correct by all that it shows" with test_tabs {
  set_time_limit(2m)
  play(() => {
    _ = fleet_with_quota()
    tab = each(Reader.all).tab("admin", "/fleet/upload")
    choose(tab, "week.csv", sales(faulty_rows) + "\n".repeat(12_000) + "C9,04/01/2027,PD 1,Cod,1")
    expect_search_finds_all(tab, "Rows to correct")
  })
}

const nothing_saved = "Nothing of week.csv was saved."

// Chooses week.csv on a slow line, and clicks Fleet before the answer comes.
fn upload_and_leave(tab: BrowserTab, second_boat: Str) {
  tab.set_network(:late_request(5s))
  rows = ["A1,04/01/2027,PD 340,Cod,400", "A2,04/01/2027,{second_boat},Cod,100"]
  choose(tab, "week.csv", sales(rows))
  tab.click("Fleet")
  wait(1m)
  expect tab.title() == "Fleet"
}

test "an officer who leaves before the answer is told that nothing was saved" with test_tabs {
  play(() => {
    Fleet { office, tern, .. } = fleet_with_quota()
    tab = office.open_tab("/fleet/upload")
    upload_and_leave(tab, "PD 999")
    expect tab.screen().contains(nothing_saved)
    tab.click("Upload landings")
    expect table_rows(tab, "Rows to correct") == ["3 | No boat is registered as PD 999."]
    expect held_and_owed(tern) == (1_000, 0)

    upload_and_leave(tab, "PD 12")
    expect not tab.screen().contains("week.csv")
    tab.click("Upload landings")
    expect tab.texts(css(".alert")) == ["week.csv: 2 rows recorded, and 0 skipped."]
    expect held_and_owed(tern) == (600, 0)
  })
}

// Each way that an upload can turn out, and what the upload screen then says.
table Fate       | said: Str {
  recorded       | "1 row recorded"
  bad_row        | "No boat is registered as PD 999."
  wrong_headings | "The file has to begin with these headings"
  outage         | "The server can't be reached."
}

type Leaving = link_at_once | back_at_once | link_afterward
type Week = Int where 1 <= it <= 3

// The second file is chosen while the first is still on its way.
data Attempt { week: Week, first: Fate, second: Fate?, leaving: Leaving, is_dismissed: Bool }

// A file with one landing.
fn sales_for(fate: Fate, note: Str) -> Text {
  row = "{note},04/01/2027,{if fate is :bad_row { "PD 999" } else { "PD 340" }},Cod,1"
  if fate is :wrong_headings { row } else { sales([row]) }
}

const toast = "[data-kind=error]"

fn warnings(tab: BrowserTab) -> List<Text> {
  tab.texts(css(toast)).map(it => Text(it.cut_text(" Go to uploads").0)).sorted()
}

test "however an officer leaves, they're told of just the files that weren't saved" (
  attempts: [Attempt; 4],
) with test_tabs {
  set_time_limit(2m)
  play(() => {
    Fleet { office, tern, .. } = fleet_with_quota()
    tab = office.open_tab("/fleet")
    tab.click("Upload landings")
    var unsaved = Set<Text>()
    for i, Attempt { week, first, second, leaving, is_dismissed } in attempts {
      var files: List<(Text, Fate)> = [("week {week}.csv", first)]
      if second is some(fate) and first is not :outage and fate is not :outage {
        files.push(("extra {week}.csv", fate))
      }

      tab.set_network(if first is :outage { :offline } else { :late_request(5s) })
      for (name, fate) in files { choose(tab, name, sales_for(fate, "{name} {i}")) }
      if leaving is :link_afterward { wait(1m) }
      if leaving is :back_at_once { tab.back() } else { tab.click("Species") }
      wait(1m)
      tab.set_network(:ok)
      wait(30s)

      notes = statement_lines(tern).map(line => line.note)
      for (name, _) in files {
        if notes.has("{name} {i}") { _ = unsaved.swap_remove(name) } else { _ = unsaved.add(name) }
      }

      for link in ["Results", "Your account", "Fleet"] {
        tab.click(link)
        expect warnings(tab) == unsaved.map(name => "Nothing of {name} was saved.").sorted()
      }

      if is_dismissed {
        for _ in 0..unsaved.size { tab.click(css("{toast}:first-of-type [aria-label=Dismiss]")) }
        unsaved.clear()
      }

      tab.click("Upload landings")
      told = tab.texts(css(".alert, .uploads li"))
      expect told.size == files.size
      for place, (name, fate) in files {
        expect told[place].contains(name) and tab.has_text(css("main"), fate.said)
      }
    }
  })
}

test "a refusal isn't lost among other files that are dropped with it" with test_tabs {
  play(() => {
    Fleet { office, tern, .. } = fleet_with_quota()
    tab = office.open_tab("/fleet/upload")
    names = List.filled_by(6, i => "day {i}.csv")
    for i, name in names {
      tab.add_file(name, "text/csv", sales_for(if i % 5 == 0 { :bad_row } else { :recorded }, name))
    }

    tab.set_network(:late_request(5s))
    tab.drop_files(css(".drop-zone"), names.map(name => name[..]))
    tab.click("Fleet")
    wait(1m)
    expect warnings(tab) == ["Nothing of day 0.csv was saved.", "Nothing of day 5.csv was saved."]
    expect held_and_owed(tern) == (996, 0)
    tab.click(css("{toast}:first-of-type button", text: "Go to uploads"))
    expect tab.count(css(".alert")) == 6
    tab.reload()
    expect tab.count(css(".alert")) == 0
  })
}

test "a file that's saved at the second try isn't said to be unsaved" with test_tabs {
  play(() => {
    Fleet { office, tern, .. } = fleet_with_quota()
    tab = office.open_tab("/fleet/upload")
    tab.set_network(:offline)
    choose(tab, "week.csv", sales_for(:recorded, "A1"))
    wait(1m)
    tab.set_network(:ok)
    tab.click("Fleet")
    expect warnings(tab) == [nothing_saved]
    tab.click("Upload landings")
    tab.click("Try again")
    tab.click("Fleet")
    expect not tab.screen().contains("week.csv") and held_and_owed(tern) == (999, 0)
  })
}

test "if the server can't say what became of a file, it isn't said that nothing was saved"
    with test_tabs {
  play(() => {
    (Fleet { office, tern, .. }, (olga, id)) = (fleet_with_quota(), invited("olga", :officer))
    tab = olga.open_tab("/fleet/upload")
    tab.set_network(:lost_reply(1))
    choose(tab, "week.csv", sales_for(:recorded, "A1"))
    for is_disabled in [true, false] { office.send(Server.people.set_disabled(id, is_disabled)) }
    wait(1m)
    sign_in_by_form(tab, "olga", "a-password")
    tab.click("Fleet")
    expect warnings(tab) == ["week.csv may not have been saved."]
      and held_and_owed(tern) == (999, 0)
  })
}

test "a refusal isn't shown once the officer's session has ended" with test_tabs {
  play(() => {
    (office, (olga, id)) = (fleet_with_quota().office, invited("olga", :officer))
    tab = olga.open_tab("/fleet/upload")
    upload_and_leave(tab, "PD 999")
    office.send(Server.people.set_disabled(id, true))
    wait(1m)
    expect tab.is_visible("Your session has ended.") and not tab.screen().contains("week.csv")
    sign_in_by_form(tab, "admin", "a-password")
    expect tab.title() == "Fleet" and not tab.screen().contains("week.csv")
  })
}

test "whoever signs in next sees nothing of an upload" with test_tabs {
  play(() => {
    (office, _) = (fleet_with_quota().office, invited("olga", :officer))
    tab = office.open_tab("/fleet/upload")
    upload_and_leave(tab, each("PD 999", "PD 12"))
    tab.click("Sign out")
    expect not tab.screen().contains("week.csv")
    sign_in_by_form(tab, "olga", "a-password")
    for link in ["Fleet", "Upload landings"] {
      tab.click(link)
      expect tab.title() == link and not tab.screen().contains("week.csv")
    }
  })
}

test "a row is skipped only if its boat, date and weight are the recorded landing's too" {
  play(() => {
    office = fleet_without_quota().office
    land(office, "tern", "A1", 400)
    row = each("A1,2027-01-04,PD 12,Cod,400", "A1,2027-01-05,PD 340,Cod,400")
    expect problems(send_rows(office, [row, "A1,2027-01-04,PD 340,Ling,400"])) == [
      (2, "Note A1 already has 400 kg of Cod, landed by PD 340 on 2027-01-04."),
      (3, "No species is listed as Ling."),
    ]
  })
}

test "a file goes by a species' present name, and its row is skipped under that" {
  play(() => {
    Fleet { office, tern, .. } = fleet_with_quota()
    expect send_rows(office, ["R1,04/01/2027,PD 340,Cod,400"]) == :recorded(1, 0)
    _ = office.send(Server.species.rename(1, Edit.of("Cod", "Torsk")))
    expect problems(send_rows(office, ["R1,04/01/2027,PD 340,Cod,400"]))
      == [(2, "No species is listed as Cod.")]
    expect send_rows(office, ["R1,04/01/2027,PD 340,Torsk,400"]) == :recorded(0, 1)
    expect held_and_owed(tern) == (600, 0)
  })
}

test "a row is listed for the first thing that's wrong with it, unless it repeats another" {
  play(() => {
    Fleet { office, tern, .. } = fleet_without_quota()
    refused = problems(send_rows(office, [
      "A1,31/02/2027,PD 340,Cod,10",
      "a1,31/02/2027,pd-340,COD,010",
      "A1,2027-02-31,PD 340,Cod,10",
      ",31/02/2027,PD 999,Cod,0",
      "A2,04/01/2027,PD 999,Ling,0",
      "A3,04/01/2027,PD 999,Ling,10",
    ]))
    bad_date = "The date has to be a real one, written like 04/01/2027 (day first) or 2027-01-04."
    expect refused == [
      (2, bad_date),
      (4, bad_date),
      (5, "A sales note's number has 1 to 40 characters."),
      (6, "The weight has to be whole kilograms, from 1 to 10000000."),
      (7, "No boat is registered as PD 999."),
    ]
    expect balances(tern).is_empty()
  })
}

test "two equal lots on one note count as one, and two that differ are refused" {
  play(() => {
    Fleet { office, tern, .. } = fleet_with_quota()
    lot = "L1,04/01/2027,PD 340,Cod,100"
    expect send_rows(office, [lot, lot]) == :recorded(1, 1)
    unequal = send_rows(office, ["L2,04/01/2027,PD 340,Cod,100", "L2,04/01/2027,PD 340,Cod,120"])
    expect problems(unequal)
      == [(3, "Line 2 has another landing of this species on the same note.")]
    expect held_and_owed(tern) == (900, 0)
  })
}

test "a note's leading zeros don't count, in a file or on the form" with test_tabs {
  play(() => {
    Fleet { office, tern, .. } = fleet_with_quota()
    rows: List<Text> = ["00123,04/01/2027,PD 340,Cod,600", "123,04/01/2027,PD 340,Cod,600"]
    if each(false, true) {
      expect send_rows(office, rows) == :recorded(1, 1)
    } else {
      expect send_rows(office, rows[..1]) == :recorded(1, 0)
      expect send_rows(office, rows[1..]) == :recorded(0, 1)
    }

    expect table_rows(tern.open_tab("/quota"), "Statement")[0]
      == "Mar 1, 2027 | Cod | Landed on Jan 4, 2027, note 00123 (Admin) | −600 kg | 400 kg"

    taken = "Note 00123 already has 600 kg of Cod, landed by PD 340 on 2027-01-04."
    expect land(office, "tern", "0123", 50) fails e and e.message == taken
    expect problems(send_rows(office, ["0123,04/01/2027,PD 340,Cod,50"])) == [(2, taken)]
    void(office, "tern", 1)
    land(office, "tern", "0123", 50)
    expect held_and_owed(tern) == (950, 0)
  })
}

test "a run of spaces in a note counts as one, and nothing more is guessed" {
  play(() => {
    Fleet { office, tern, .. } = fleet_with_quota()
    notes = ["SN 7", "SN  7", "SN\u{a0}7", "SN7", "A01", "A1", "0", "000"]
    rows = notes.map(note => "{note},04/01/2027,PD 340,Cod,100")
    expect send_rows(office, rows) == :recorded(5, 3)
    lines = statement_lines(tern)
    expect lines.reversed()[1..].map(line => line.note) == ["SN 7", "SN7", "A01", "A1", "0"]
    expect held_and_owed(tern) == (500, 0)
  })
}

test "a voided landing's row is skipped, even in a later year or by the boat's own officer" {
  play(() => {
    Fleet { office, tern, .. } = fleet_without_quota()
    grant(office, "tern", 1, 400)
    misread = "A1,2027-01-04,PD 340,Cod,530"
    expect send_rows(office, [misread]) == :recorded(1, 0) and held_and_owed(tern) == (0, 130)
    expect land(office, "tern", "A1", 350) fails e and e.field == "note"
    void(office, "tern", 1)
    expect send_rows(office, [misread]) == :recorded(0, 1) and held_and_owed(tern) == (400, 0)

    // The correction comes by the form, or in a file that still has the mistake.
    if each(false, true) {
      land(office, "tern", "A1", 350)
    } else {
      expect send_rows(office, [misread, "A1,2027-01-04,PD 340,Cod,350"]) == :recorded(1, 1)
    }

    expect send_rows(office, [misread]) == :recorded(0, 1)
      and balances(tern) == [400, -130, 400, 50]
    end_year(office, 1)
    impose(office, "tern", :made_officer)
    expect send_rows(signed_in("tern"), [misread]) == :recorded(0, 1)
  })
}

test "a landing cuts an offer at closing, unless it has been voided by then" with test_tabs {
  play(() => {
    Fleet { office, tern, skua, petrel } = fleet_without_quota()
    grant(office, "tern", 1, 1_000)
    grant(office, "skua", 1, 300)
    round = open_round(office, 1)
    tern.send(Server.offers.make(round, lease(1_000, 1.00)))
    skua.send(Server.offers.make(round, lease(300, 2.00)))
    petrel.send(Server.offers.make(round, want(300, 3.00)))
    expect send_rows(office, ["A1,2027-01-04,PD 340,Cod,1200"]) == :recorded(1, 0)
    tab = tern.open_tab("/rounds/{round}")
    expect tab.texts(css(".position > *"))[2..4] == ["You owe", "200 kg"]
    expect tab.has_text(css(".alert"), "1,000 kg more than your boat holds")

    is_voided = each(false, true)
    if is_voided { void(office, "tern", 1) }
    close_round(office, round)
    expect office.send(Server.market.past_rounds())[0].price == if is_voided { 1.00 } else { 2.00 }
    expect (offers_of(tern) + offers_of(skua)).map(it => (it.cut, it.traded))
      == if is_voided { [(none, 300), (none, 0)] } else { [(:not_held(0), 0), (none, 300)] }
  })
}

test "a file of 5,000 rows is recorded, and one of 5,001 isn't" {
  set_time_limit(2m)
  play(() => {
    Fleet { office, tern, .. } = fleet_without_quota()
    rows = List.filled_by(5_001, i => "N{i},2027-01-04,PD 340,Cod,2")
    expect send_rows(office, rows) fails e and e.message.contains("5,000 rows")
    expect send_rows(office, rows[1..]) == :recorded(5_000, 0)
    expect held_and_owed(tern) == (0, 10_000)
  })
}

test "a huge registration or species is a row's problem like any other" {
  play(() => {
    long = "x".repeat(40_000)
    rows = ["A1,2027-01-04,{long},Cod,1", "A2,2027-01-04,PD 9,{long},1"]
    expect problems(send_rows(fleet_without_quota().office, rows)) == [
      (2, "No boat is registered as {long[..160]}."),
      (3, "No species is listed as {long[..160]}."),
    ]
  })
}

test "a registration that two boats in older data share isn't guessed at" {
  var db = State {}
  db.species.put(1, state.Species { name: "Cod" })
  db.boats.put("ann", state.Boat { name: "Tern", registration: "PD 340" })
  db.boats.put("bo", state.Boat { name: "Skua", registration: "PD.340" })
  sale = sale_in("A1,2027-01-04,PD 340,Cod,1")
  expect judge(db, saved_state.fake_tx("olga", Moment.epoch(), 1), sale)
    == :refused("More than one boat is registered as PD 340.")
}

// The server no longer saves such data, so this builds it.
test "two landings in older data whose notes now match both count, until each is voided" {
  var db = State {}, tx = saved_state.fake_tx("olga", Moment.epoch(), Role.officer.rank())
  db.species.put(1, state.Species { name: "Cod" })
  db.boats.put("tern", state.Boat { name: "Tern", registration: "PD 340" })
  db.boats.put("skua", state.Boat { name: "Skua", registration: "PD 12" })
  db.adjustments.put(("tern", 1), state.Adjustment {
    species: 1,
    direction: :add,
    kilograms: 1_000,
    reason: "Allowance",
    officer_id: "olga",
    at: tx.now,
  })

  notes: List<state.Note> = ["00123", "123"]
  doubles = notes.map(note => Landing { note, date: january(4), kilograms: 600 })
  state.post(edit db.postings, doubles.map(it => db.posting(tx, "tern", 1, :landed(it))))
  expect db.owed("tern", 1) == 200

  for note in notes {
    expect judge(db, tx, sale_in("{note},04/01/2027,PD 340,Cod,600")) == :skipped
  }

  :passed(skuas) = judge(db, tx, sale_in("124,04/01/2027,PD 12,Cod,5")) else panic("124 is free")
  post_by_rules(edit db, edit tx, "skua", :landed(skuas.landing))

  for (number, held) in each([(2, 400), (1, 1_000)], [(1, 400), (2, 1_000)]) {
    expect landings.check_note_is_free(db, "123", 1) fails e and e.field == "note"
    post_by_rules(edit db, edit tx, "tern", :voided(number, doubles[number - 1], "Twice"))
    expect db.held("tern", 1) == held
  }

  landings.check_note_is_free(db, "123", 1)
  post_by_rules(edit db, edit tx, "tern", :landed(doubles[1]))
}

fn sale_in(row: Str) -> Sale {
  :passed(sale) = sales_file.read(sales([row]))[0].verdict else panic("that row can be read")
  copy sale
}

// Saves a posting of cod, which the rules have to allow.
fn post_by_rules(edit db: State, edit tx: Tx, owner_id: Str, event: state.Event) {
  before = copy db
  state.post(edit db.postings, [before.posting(tx, owner_id, 1, event)])
  saved_state.run_rules(before, db, edit tx)
  expect tx.broken_rule is none
}
