import tasks
import test_tabs { css }
import server/scenarios { wait }
import ./account { joined, signed_in }
import ./book
import ./fleet
import ./helpers {
  balances, close_round, deduct, end_year, Fleet, fleet_without_quota, grant, held_and_owed, impose,
  january, land, lease, open_round, seen_round, send_rows, statement_lines, table_rows, void, want,
}
import ./main { play }
import ./offers { offers_of }
import ./people { id_of }
import ./rounds

with scenarios

test "an officer records a landing on a boat's page, and its owner sees what they owe"
    with test_tabs {
  play(() => {
    Fleet { office, tern, .. } = fleet_without_quota()
    grant(office, "tern", 1, 200)
    grant(office, "tern", 2, 100)
    tab = office.open_tab("/fleet/{id_of(office, "tern")}")
    tab.click("Record a landing")
    tab.type("Sales note's number", "x".repeat(41))
    tab.type("Date landed", "2027-01-04")
    tab.type("Species", "Cod")
    tab.type("Kilograms", "500")
    tab.click("Record")
    expect tab.is_visible("A sales note's number has 1 to 40 characters.")
    tab.type("Sales note's number", " A1 ")
    tab.click("Record")

    own = tern.open_tab("/quota")
    expect own.texts(css(".holdings div > *")) == ["Cod", "0 kg", "300 kg owed", "Hake", "100 kg"]
    expect table_rows(own, "Statement") == [
      "Mar 1, 2027 | Cod | Landed on Jan 4, 2027, note A1 (Admin) | −500 kg | 300 kg owed",
      "Mar 1, 2027 | Hake | This year's allowance (Admin) | +100 kg | 100 kg",
      "Mar 1, 2027 | Cod | This year's allowance (Admin) | +200 kg | 200 kg",
    ]

    own.visit("/rounds/{open_round(office, 1)}")
    expect own.texts(css(".position > *"))[..4] == ["You hold", "0 kg", "You owe", "300 kg"]
    own.visit("/rounds/{open_round(office, 2)}")
    expect own.texts(css(".position dd")) == ["100 kg", "0 kg", "100 kg"]
  })
}

test "a boat that owes holds nothing, and what it gains pays that off first" {
  play(() => {
    Fleet { office, tern, skua, .. } = fleet_without_quota()
    grant(office, "tern", 1, 200)
    grant(office, "tern", 2, 100)
    grant(office, "skua", 1, 250)
    land(office, "tern", "A1", 500)
    expect held_and_owed(tern) == (0, 300) and held_and_owed(tern, 2) == (100, 0)

    round = open_round(office, 1)
    expect deduct(office, "tern", 1) fails e and e.message == "This boat holds only 0 kg of Cod."
    expect tern.send(Server.offers.make(round, lease(1, 2.00))) fails e
      and e.message == "You have 0 kg left to lease out."
    skua.send(Server.offers.make(round, lease(250, 2.00)))
    tern.send(Server.offers.make(round, want(400, 3.00)))
    close_round(office, round)
    expect office.send(Server.book.entries(round)).map(it => it.amount) == [500.00, 500.00]
    expect held_and_owed(tern) == (0, 50)

    grant(office, "tern", 1, 80)
    expect held_and_owed(tern) == (30, 0) and balances(tern) == [200, -300, -50, 30]
  })
}

test "owing gives no priority in a round, and quota that's been leased out can't be landed" {
  play(() => {
    Fleet { office, tern, skua, petrel } = fleet_without_quota()
    land(office, "tern", "A1", 300)
    grant(office, "skua", 1, 300)
    round = open_round(office, 1)
    skua.send(Server.offers.make(round, lease(300, 2.00)))
    for owner in [petrel, tern] { owner.send(Server.offers.make(round, want(300, 2.00))) }
    close_round(office, round)
    land(office, "skua", "A2", 100)
    expect (held_and_owed(petrel), held_and_owed(tern), held_and_owed(skua))
      == ((300, 0), (0, 300), (0, 100))
  })
}

test "a note has one landing of each species, whatever its capitals and outer spaces" {
  play(() => {
    Fleet { office, tern, skua, .. } = fleet_without_quota()
    land(office, "tern", "Bé 7", 400)
    for note in ["Bé 7", " BÉ 7\u{a0}", "be\u{301} 7"] {
      for name in ["tern", "skua"] {
        expect land(office, name, note, 10) fails e
          and e.message == "Note Bé 7 already has 400 kg of Cod, landed by PD 340 on 2027-01-04."
      }
    }

    land(office, "tern", "bé 7", 10, species: 2)
    for note in ["Bé7", " {"é".repeat(40)} "] { land(office, "skua", note, 10) }
    expect (held_and_owed(tern), held_and_owed(tern, 2), held_and_owed(skua))
      == ((0, 400), (0, 10), (0, 20))
    expect land(office, "skua", each("", " "), 10) fails e and e.field == "note"
  })
}

// No two of these are the same note. A `_` stands for any run of spaces, and a `#` for any zeros.
const distinct_notes: List<Text> = [
  "#0", "#7", "#70", "#707", "#99999999999999999998", "#99999999999999999999", "sn_7", "sn_07",
  "sn7", "s_n_7", "sn-7", "7a", "07a", "0_7", "0_07", "+7", "7.0", "٧", "0٧",
]

const spaces = " \t\u{a0}\u{1680}\u{2003}\u{2007}\u{2009}\u{202f}\u{205f}\u{3000}"

type Few = Int where 0 <= it <= 3
data Writing { zeros: Few, gap: (u8, u8?), is_capitals: Bool }

fn Writing.of(self, note: Str) -> Text {
  kinds = spaces.chars.list()
  var gap = "{kinds[@gap.0 % kinds.size]}"
  if @gap.1 is some(second) { gap.push_char(kinds[second % kinds.size]) }
  written = note.replace("#", "0".repeat(@zeros)).replace("_", gap)
  if @is_capitals { written.upper_ascii() } else { written }
}

test "each note counts once, however it's written and sent, and is kept as it first came" (
  writings: [Writing; 3],
  is_form_first: Bool,
) {
  set_time_limit(2m)
  play(() => {
    Fleet { office, tern, .. } = fleet_without_quota()
    (first, second, third) = (writings[0], writings[1], writings[2])
    count = distinct_notes.size
    if is_form_first {
      for note in distinct_notes { land(office, "tern", first.of(note), 1) }
    }

    rows = [first, second].flat_map(
      it => distinct_notes.map(note => "{it.of(note)},04/01/2027,PD 340,Cod,1")
    )
    fresh = if is_form_first { 0 } else { count }
    expect send_rows(office, rows) == :recorded(fresh, 2 * count - fresh)

    for note in distinct_notes {
      expect land(office, "skua", third.of(note), 2) fails e and e.field == "note"
    }

    clashes = distinct_notes.map(note => "{third.of(note)},04/01/2027,PD 12,Cod,2")
    expect send_rows(office, clashes) is :refused(problems) and problems.size == count
    lines = statement_lines(tern)
    expect lines.reversed().map(line => line.note) == distinct_notes.map(note => first.of(note))
  })
}

test "a landing is recorded for a disabled owner, but not for an officer's own boat" {
  play(() => {
    office = fleet_without_quota().office
    impose(office, "skua", :disabled)
    impose(office, "tern", :made_officer)
    officer = signed_in("tern")
    land(officer, "skua", "A1", 10)
    expect land(officer, "tern", "A2", 10) fails e
      and e.message == "Another officer has to record or void your own boat's landings."
    land(office, "tern", "A2", 10)
  })
}

test "a landing needs a boat and a species that are listed" {
  play(() => {
    office = fleet_without_quota().office
    _ = joined("ann")
    expect land(office, "ann", "A1", 10) fails e and e.message == "There's no such boat."
    expect land(office, "tern", "A1", 10, species: 3) fails e
      and e.message == "There's no such species."
  })
}

test "a landing counts whatever its date, and its line shows that" with test_tabs {
  play(() => {
    Fleet { office, tern, .. } = fleet_without_quota()
    for text in ["9999-12-31", "0001-01-01"] {
      date = time.Date.parse(text) else panic("that's a date")
      entry = NewLanding { note: text, date, species_id: 1, kilograms: 10 }
      office.send(Server.landings.record(id_of(office, "tern"), entry))
    }

    expect table_rows(tern.open_tab("/quota"), "Statement") == [
      "Mar 1, 2027 | Cod | Landed on Jan 1, 1, note 0001-01-01 (Admin) | −10 kg | 20 kg owed",
      "Mar 1, 2027 | Cod | Landed on Dec 31, 9999, note 9999-12-31 (Admin) | −10 kg | 10 kg owed",
    ]
  })
}

test "a landing that races the closing cuts the offer, or else is owed" {
  play(() => {
    Fleet { office, tern, skua, .. } = fleet_without_quota()
    grant(office, "tern", 1, 1_000)
    round = open_round(office, 1)
    tern.send(Server.offers.make(round, lease(1_000, 2.00)))
    skua.send(Server.offers.make(round, want(1_000, 3.00)))
    entry = NewLanding { note: "A1", date: january(4), species_id: 1, kilograms: 400 }
    landing = Server.landings.record(id_of(office, "tern"), entry)
    close = Server.rounds.close(seen_round(office, round))
    simulate(only: [], () => {
      expect tasks.map([landing, close], call => office.post_call(call).status()) == [200, 200]
      ending = (balances(tern), held_and_owed(skua))
      expect ending == ([1_000, 600, 0], (600, 0)) or ending == ([1_000, 0, -400], (1_000, 0))
    })
  })
}

test "a deduction isn't a landing, whatever its reason, and the offer beside it stands" {
  play(() => {
    Fleet { office, tern, .. } = fleet_without_quota()
    grant(office, "tern", 1, 1_000)
    deduct(office, "tern", 300, reason: "Landed")
    tern.send(Server.offers.make(open_round(office, 1), lease(700, 2.00)))
    lines = statement_lines(tern)
    expect (lines[0].cause, lines[0].voidable) == (:adjusted("Landed", "Admin"), none)
    rows = office.send(Server.fleet.list(1)).rows.filter(it => it.boat.details.name == "Tern")
    expect rows.map(it => (it.landed, it.held, it.owed)) == [(0, 700, 0)]
    expect offers_of(tern).map(it => it.terms) == [lease(700, 2.00)]
  })
}

// ## Voiding

test "an officer finds a landing by its note and voids it, which frees the note" with test_tabs {
  play(() => {
    Fleet { office, tern, .. } = fleet_without_quota()
    grant(office, "tern", 1, 400)
    land(office, "tern", "A1", 530)
    land(office, "tern", "B2", 7, species: 2)
    expect land(office, "tern", "A1", 350) fails e and e.field == "note"

    tab = office.open_tab("/fleet/{id_of(office, "tern")}")
    tab.type(css("input[type=search]"), "a1")
    wait(1s)
    expect table_rows(tab, "Statement").size == 1
    tab.click("Void Cod on note A1")
    expect tab.is_visible("The boat gets 530 kg of Cod back. This can't be undone.")
    tab.type("Reason", "Misread")
    tab.click("Void it")
    expect held_and_owed(tern) == (400, 0) and not tab.is_visible("Void Cod on note A1")
    expect void(office, "tern", 1) fails e and e.message == "That landing has already been voided."

    land(office, "tern", "A1", 350)
    expect table_rows(tern.open_tab("/quota"), "Statement").filter(it => it.contains("Cod")) == [
      "Mar 1, 2027 | Cod | Landed on Jan 4, 2027, note A1 (Admin) | −350 kg | 50 kg",
      "Mar 1, 2027 | Cod | Voided the landing on note A1: Misread (Admin) | +530 kg | 400 kg",
      "Mar 1, 2027 | Cod | Landed on Jan 4, 2027, note A1 (Admin) Voided | −530 kg | 130 kg owed",
      "Mar 1, 2027 | Cod | This year's allowance (Admin) | +400 kg | 400 kg",
    ]
  })
}

test "only a voided landing is marked, for its owner and an officer, even in a later year"
    with test_tabs {
  play(() => {
    Fleet { office, tern, skua, .. } = fleet_without_quota()
    grant(office, "tern", 1, 400)
    land(office, "tern", "A1", 530)
    land(office, "skua", "B1", 10)
    void(office, "tern", 1)
    land(office, "tern", "A1", 350)
    if each(false, true) { end_year(office, 1) }

    for tab in [tern.open_tab("/quota"), office.open_tab("/fleet/{id_of(office, "tern")}")] {
      expect tab.texts(css("td .badge")) == ["Voided"]
      expect table_rows(tab, "Statement").has(
        "Mar 1, 2027 | Cod | Landed on Jan 4, 2027, note A1 (Admin) Voided | −530 kg | 130 kg owed"
      )
    }

    expect skua.open_tab("/quota").count(css("td .badge")) == 0
  })
}

test "a voiding pays off what's owed first, and the same landing can be recorded again" {
  play(() => {
    Fleet { office, tern, .. } = fleet_without_quota()
    land(office, "tern", "A1", 100)
    land(office, "tern", "A2", 30)
    void(office, "tern", 1)
    expect held_and_owed(tern) == (0, 30)
    land(office, "tern", "A1", 100)
    expect balances(tern) == [-100, -130, -30, -130]
  })
}

test "only a landing can be voided, and not by an officer whose boat it is" {
  play(() => {
    office = fleet_without_quota().office
    for note in ["A1", "A2"] { land(office, "tern", note, 100) }
    void(office, "tern", 1)
    for (name, number) in [("tern", 3), ("tern", 4), ("skua", 1)] {
      expect void(office, name, number) fails e and e.message == "There's no such landing."
    }

    impose(office, "tern", :made_officer)
    expect void(signed_in("tern"), "tern", 2) fails e and e.kind is :forbidden
  })
}

test "a landing that's recorded or voided by several officers at once counts once" {
  play(() => {
    Fleet { office, tern, .. } = fleet_without_quota()
    id = id_of(office, "tern")
    entry = NewLanding { note: "A1", date: january(4), species_id: 1, kilograms: 100 }
    simulate(only: [], () => {
      recorded =
        tasks.map_index(3, _ => office.post_call(Server.landings.record(id, entry)).status())
      voided =
        tasks.map_index(3, _ => office.post_call(Server.landings.void(id, 1, "Oops")).status())
      expect recorded.sorted() == [200, 400, 400] and voided.sorted() == [200, 400, 400]
      expect balances(tern) == [-100, 0]
    })
  })
}
