import calls { Edit }
import test_tabs { css }
import server/scenarios { move_clock, wait }
import ../share/amounts { held_or_owed, signed_kg }
import ./account { joined, signed_in }
import ./helpers {
  add_species, close_round, deduct, end_year, expect_search_finds_all, Fleet, fleet_without_quota,
  grant, held_and_owed, land, lease, open_round, owner, Reader, search, send_rows, statement_lines,
  table_rows, Traders, traders_in_open_round, traders_with_offers, void, want,
}
import ./main { play }
import ./offers
import ./people { id_of }

with scenarios

test "an officer deducts quota, which isn't a landing, and the owner's statement adds up"
    with test_tabs {
  play(() => {
    office = signed_in("admin")
    (ann, _) = (owner(office, "ann"), owner(office, "bo"))
    (hake, cod, _) =
      (add_species(office, "Hake"), add_species(office, "Cod"), add_species(office, "Ling"))
    grant(office, "ann", cod, 5_000)
    grant(office, "ann", hake, 700)
    grant(office, "bo", cod, 90)

    tab = office.open_tab("/fleet")
    tab.click("ann's boat")
    tab.click("Adjust quota")
    tab.type("Species", "Cod")
    tab.type("Change", "Deduct quota")
    tab.type("Kilograms", "5001")
    tab.type("Reason", "Landed")
    tab.click("Save")
    expect tab.is_visible("This boat holds only 5,000 kg of Cod.")
    tab.type("Kilograms", "1200")
    tab.click("Save")
    tab.click("Fleet")
    expect table_rows(tab, "Boats") == [
      "ann's boat | PD ann | ann | 0 kg | 3,800 kg | 0 kg",
      "bo's boat | PD bo | bo | 0 kg | 90 kg | 0 kg",
    ]

    own = ann.open_tab("/quota")
    expect own.texts(css(".holdings div > *")) == ["Cod", "3,800 kg", "Hake", "700 kg"]
    expect table_rows(own, "Statement") == [
      "Mar 1, 2027 | Cod | Landed (Admin) | −1,200 kg | 3,800 kg",
      "Mar 1, 2027 | Hake | This year's allowance (Admin) | +700 kg | 700 kg",
      "Mar 1, 2027 | Cod | This year's allowance (Admin) | +5,000 kg | 5,000 kg",
    ]
  })
}

test "someone with no boat is told why they have no quota" with test_tabs {
  play(() => {
    expect joined("ann").open_tab("/quota").has_text(css(".empty"), "registered your boat")
  })
}

test "nobody gives themselves quota, even once they're an officer" {
  play(() => {
    office = signed_in("admin")
    (ann, id) = (owner(office, "ann"), id_of(office, "ann"))
    gift = NewAdjustment {
      species_id: add_species(office, "Cod"),
      direction: :add,
      kilograms: 9,
      reason: "Mine",
    }

    expect ann.send(Server.quota.adjust(id, gift)) fails e and e.kind is :forbidden
    expect ann.send(Server.quota.of_boat(id)) fails e and e.kind is :forbidden
    office.send(Server.people.set_role(id, :officer))
    expect signed_in("ann").send(Server.quota.adjust(id, gift)) fails e
      and e.message == "Another officer has to adjust your own quota."
  })
}

test "trades are on the statement, in order, for the owner and for officers" with test_tabs {
  play(() => {
    Traders { office, bo, cy, .. } = traders_with_offers()
    wait(25h)
    grant(office, "bo", 1, 50)
    expected: List<Text> = [
      "Mar 2, 2027 | Cod | This year's allowance (Admin) | +50 kg | 750 kg",
      "Mar 2, 2027 | Cod | Leased out at £2.50, for £750.00, in round 1 | −300 kg | 700 kg",
      "Mar 1, 2027 | Cod | This year's allowance (Admin) | +1,000 kg | 1,000 kg",
    ]
    expect table_rows(bo.open_tab("/quota"), "Statement") == expected
    expect table_rows(office.open_tab("/fleet/{id_of(office, "bo")}"), "Statement") == expected

    tab = cy.open_tab("/quota")
    expect tab.texts(css(".holdings dd")) == ["800 kg"]
    expect table_rows(tab, "Statement")[0]
      == "Mar 2, 2027 | Cod | Took on at £2.50, for £500.00, in round 1 | +200 kg | 800 kg"
  })
}

test "a statement's search finds the lines that show what was typed" with test_tabs {
  play(() => {
    Fleet { office, tern, skua, .. } = fleet_without_quota()
    grant(office, "tern", 1, 1_000)
    round = open_round(office, 1)
    tern.send(Server.offers.make(round, lease(100, 2.00)))
    skua.send(Server.offers.make(round, want(100, 2.00)))
    close_round(office, round)
    land(office, "tern", "A1", 530)
    void(office, "tern", 1)

    for tab in [tern.open_tab("/quota"), office.open_tab("/fleet/{id_of(office, "tern")}")] {
      [voiding, landing, trade, allowance] = table_rows(tab, "Statement") else panic("it has four")
      expect search(tab, "Statement", "ALLOWANCE") == [allowance]
      for typed in ["Leased", "round 1"] { expect search(tab, "Statement", typed) == [trade] }
      for typed in ["Voided", "A1"] { expect search(tab, "Statement", typed) == [voiding, landing] }
      expect search(tab, "Statement", "Misread") == [voiding]
      for typed in ["Jan 4, 2027", "-530"] { expect search(tab, "Statement", typed) == [landing] }
      expect search(tab, "Statement", "haddock").is_empty()
    }
  })
}

test "a statement's search finds every kind of line by all that it shows" with test_tabs {
  set_time_limit(2m)
  play(() => {
    people = traders_in_open_round()
    close_round(people.office, 1)
    land(people.office, "ann", "Sé  7", 1_200)
    grant(people.office, "ann", 1, 3_000)
    for i, event in Event.all { _ = bring_about(people, event, 1, Kilograms(i + 1)) }
    (name, address): (Text, Text) =
      each(("ann", "/quota"), ("admin", "/fleet/{id_of(people.office, "ann")}"))
    expect_search_finds_all(each(Reader.all).tab(name, address), "Statement")
  })
}

// The store's time stands still through a small step back, and follows a large one.
test "a deduction follows the trade that it rests on, even if the server's clock was set back" {
  play(() => {
    Traders { office, cy, .. } = traders_with_offers()
    move_clock(-30s)
    close_round(office, 1)
    move_clock(each(0s, -1h))
    deduction = NewAdjustment {
      species_id: 1,
      direction: :deduct,
      kilograms: 700,
      reason: "Penalty",
    }

    office.send(Server.quota.adjust(id_of(office, "cy"), deduction))
    lines = statement_lines(cy)
    expect lines.map(line => (line.change, line.balance)) == [(-700, 100), (200, 800), (600, 600)]
  })
}

test "a species keeps its own lines and balances when its name passes to another" {
  play(() => {
    Fleet { office, tern, skua, .. } = fleet_without_quota()
    grant(office, "tern", 1, 1_000)
    round = open_round(office, 1)
    tern.send(Server.offers.make(round, lease(400, 2.00)))
    skua.send(Server.offers.make(round, want(400, 2.00)))
    land(office, "tern", "A1", 100)
    close_round(office, round)
    _ = office.send(Server.species.rename(1, Edit.of("Cod", "Torsk")))
    grant(office, "tern", 2, 70)
    deduct(office, "tern", 50)
    _ = office.send(Server.species.rename(2, Edit.of("Hake", "Cod")))

    own = tern.send(Server.quota.mine()) else panic("they have a boat")
    expect own.holdings.map(it => (it.species, it.kilograms)) == [("Cod", 70), ("Torsk", 450)]
    expect own.lines.map(it => (it.number, it.species, it.change, it.balance)) == [
      (5, "Torsk", -50, 450),
      (4, "Cod", 70, 70),
      (3, "Torsk", -400, 500),
      (2, "Torsk", -100, 900),
      (1, "Torsk", 1_000, 1_000),
    ]
  })
}

// Each line's change and balance.
fn figures(rows: [Text]) -> List<Text> {
  rows.map(row => row.split_text(" | ").list()[3..].join(" | "))
}

test "sorted by date, one upload's landings are in the order that they happened" with test_tabs {
  play(() => {
    Fleet { office, tern, .. } = fleet_without_quota()
    grant(office, "tern", 1, 1_000)
    _ = send_rows(office, [
      "A1,04/01/2027,PD 340,Cod,100",
      "A2,04/01/2027,PD 340,Cod,200",
      "A3,04/01/2027,PD 340,Cod,900",
    ])
    oldest_first: List<Text> = [
      "+1,000 kg | 1,000 kg",
      "−100 kg | 900 kg",
      "−200 kg | 700 kg",
      "−900 kg | 200 kg owed",
    ]
    for tab in [tern.open_tab("/quota"), office.open_tab("/fleet/{id_of(office, "tern")}")] {
      tab.click("Date")
      expect figures(table_rows(tab, "Statement")) == oldest_first
      tab.click("Date")
      expect figures(table_rows(tab, "Statement")) == oldest_first.reversed()
    }
  })
}

type Event =
  | added
  | deducted
  | leased_out
  | taken_on
  | landed
  | landed_and_voided
  | uploaded
  | year_ended

type Fish = cod | hake

table Jump     | by: Duration {
  steady       | 0s
  forward      | 1h
  back_a_touch | -30s
  back         | -1h
}

// Changes Ann's quota of a species, and returns each change. Bo takes the other side of a trade.
fn bring_about(people: Traders, event: Event, species_id: Int, kilograms: Kilograms) -> List<Int> {
  if event is :year_ended {
    (held, _) = held_and_owed(people.ann, species_id)
    end_year(people.office, species_id)
    for name in ["ann", "bo"] { grant(people.office, name, species_id, 1_000) }
    return [-held, 1_000]
  }

  if event is :uploaded {
    weights = [Int(kilograms), kilograms + 20]
    rows = weights.map(it => "U{it},04/01/2027,PD ann,{Fish.all[species_id - 1].name},{it}")
    _ = send_rows(people.office, rows)
    return weights.map(it => -it)
  }

  if event is :landed | :landed_and_voided {
    land(people.office, "ann", "N{kilograms}", kilograms, species: species_id)
    if event is :landed { return [-Int(kilograms)] }
    lines = statement_lines(people.ann)
    number = lines.first_where(it => it.note == "N{kilograms}")?.voidable else panic("it's new")
    void(people.office, "ann", number)
    return [-Int(kilograms), kilograms]
  }

  if event is :added | :deducted {
    direction = if event is :added { Direction.add } else { Direction.deduct }
    entry = NewAdjustment { species_id, direction, kilograms, reason: "Test" }
    people.office.send(Server.quota.adjust(id_of(people.office, "ann"), entry))
  } else {
    (leaser, taker) = if event is :leased_out {
      (people.ann, people.bo)
    } else {
      (people.bo, people.ann)
    }

    round = open_round(people.office, species_id)
    leaser.send(Server.offers.make(round, lease(kilograms, 2.00)))
    taker.send(Server.offers.make(round, want(kilograms, 2.00)))
    close_round(people.office, round)
  }

  [if event is :added | :taken_on { kilograms } else { -Int(kilograms) }]
}

test "a statement has each species' changes as they happened, whatever the clock did" (
  steps: [(Jump, Event, Fish); 12],
) with test_tabs {
  set_time_limit(2m)
  play(() => {
    people = traders_in_open_round()
    close_round(people.office, 1)
    hake = add_species(people.office, "Hake")
    for name in ["ann", "bo"] { grant(people.office, name, hake, 1_000) }

    // Each species' changes and balances, with the newest first.
    var expected: List<List<(Int, Int)>> = [[(1_000, 1_000)], [(1_000, 1_000)]]
    for i, (jump, event, fish) in steps {
      move_clock(jump.by)
      changes = bring_about(people, event, Int(fish) + 1, Kilograms(i + 1))
      edit history = expected[Int(fish)]
      for change in changes { history.insert(0, (change, history[0].1 + change)) }
    }

    lines = statement_lines(people.ann)
    for i, name in ["Cod", "Hake"] {
      expect lines.filter(it => it.species == name).map(it => (it.change, it.balance))
        == expected[i]
    }

    if steps.all(step => step.0.by >= 0s) {
      expect lines.reversed().map(it => it.at) == lines.map(it => it.at).sorted()
    }

    // So does the page, when it's sorted by date in either direction.
    tab = people.ann.open_tab("/quota")
    tab.type("Rows per page", "50")
    for is_oldest_first in [true, false] {
      tab.click("Date")
      rows = table_rows(tab, "Statement")
      for i, name in ["Cod", "Hake"] {
        newest_first = expected[i].map(it => "{signed_kg(it.0)} | {held_or_owed(it.1)}")
        expect figures(rows.filter(row => row.contains(name)))
          == if is_oldest_first { newest_first.reversed() } else { newest_first }
      }
    }
  })
}
