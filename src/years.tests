import tasks
import test_tabs { css }
import server/scenarios { TestClient, anonymous, move_clock, wait }
import ./account { signed_in }
import ./helpers {
  balances, close_round, end_year, Fleet, fleet_without_quota, grant, held_and_owed, impose, land,
  lease, open_round, send_rows, tab_abroad, table_rows, void, want,
}
import ./landings
import ./main { play }
import ./market
import ./offers
import ./people { id_of }
import ./book

with scenarios

// Of cod, Tern holds 500 kg and Petrel 400, and Skua owes 250. Tern holds 70 kg of hake too.
fn late_in_the_year() -> Fleet {
  people = fleet_without_quota()
  grant(people.office, "tern", 1, 1_000)
  grant(people.office, "tern", 2, 70)
  round = open_round(people.office, 1)
  people.tern.send(Server.offers.make(round, lease(400, 2.00)))
  people.petrel.send(Server.offers.make(round, want(400, 2.00)))
  close_round(people.office, round)
  land(people.office, "tern", "A1", 100)
  land(people.office, "skua", "A2", 250)
  people
}

const warning = "Record this year's last landings first. Any that are recorded afterwards count against the new year."

const question =
  "900 kg will lapse, from 2 boats. What's owed carries over. This can't be undone. {warning}"

test "at the year's end all that's held lapses, and what's owed carries over" with test_tabs {
  play(() => {
    Fleet { office, tern, skua, petrel } = late_in_the_year()
    (round, book) = (office.send(Server.market.round(1)), office.send(Server.book.entries(1)))
    _ = open_round(office, 2)
    tab = office.open_tab("/species")
    tab.click("End the year for Cod")
    expect tab.is_visible(question)
    tab.click("End it")
    expect tab.is_visible("Cod's year has ended.")

    expect table_rows(tern.open_tab("/quota"), "Statement")[0]
      == "Mar 1, 2027 | Cod | Lapsed at the year's end (Admin) | −500 kg | 0 kg"
    expect balances(tern) == [1_000, 600, 500, 0] and balances(petrel) == [400, 0]
    expect balances(skua) == [-250] and held_and_owed(tern, 2) == (70, 0)
    expect office.send(Server.market.round(1)) == round
    expect office.send(Server.book.entries(1)) == book

    grant(office, "skua", 1, 1_000)
    expect held_and_owed(skua) == (750, 0)
  })
}

test "an officer is warned of late landings, and sees when each year was last ended"
    with test_tabs {
  play(() => {
    Fleet { office, tern, .. } = fleet_without_quota()
    grant(office, "tern", 1, 1_000)
    tab = office.open_tab("/species")
    expect tab.texts(css("li > div > *")) == ["Cod", "Hake"]
    tab.click("End the year for Cod")
    expect tab.has_text(css("dialog"), "1,000 kg will lapse, from 1 boat.")
    expect tab.has_text(css("dialog"), warning)
    tab.click("End it")
    expect tab.texts(css("li > div > *")) == ["Cod", "Year last ended on Mar 1, 2027", "Hake"]

    expect send_rows(office, ["D1,30/12/2026,PD 340,Cod,800"]) == :recorded(1, 0)
    expect held_and_owed(tern) == (0, 800)
    grant(office, "tern", 1, 800)
    expect held_and_owed(tern) == (0, 0)

    wait(48h)
    tab.click("End the year for Cod")
    tab.click("End it")
    expect tab.texts(css("li > div > *")) == ["Cod", "Year last ended on Mar 3, 2027", "Hake"]
  })
}

type Days = Int where -2 <= it <= 2
type SpeciesId = Int where 1 <= it <= 2

test "each species shows the reader's date of its last ending, whatever the clock did" (
  endings: [(Days, SpeciesId); 5],
) with test_tabs {
  set_time_limit(2m)
  play(() => {
    office = fleet_without_quota().office
    tab = tab_abroad("admin", "en-US", "Pacific/Honolulu")  // There it's still the day before.
    move_clock(24h * 15)
    var day = 15, expected: List<Text> = ["Cod", "Hake"]
    for (days, id) in endings {
      move_clock(24h * days)
      day += days
      end_year(office, id)
      expected[id - 1] = "{["Cod", "Hake"][id - 1]} Year last ended on Mar {day}, 2027"
      tab.visit("/species")
      expect tab.texts(css("li > div")) == expected
    }
  })
}

test "an ended year's landings can't be voided, and keep their notes" with test_tabs {
  play(() => {
    office = late_in_the_year().office
    land(office, "tern", "A1", 5, species: 2)
    end_year(office, 1)
    expect void(office, "tern", 1) fails e
      and e.message == "That landing's year has ended, so it can't be voided."
    expect land(office, "petrel", "A1", 5) fails e and e.field == "note"

    // This has the same date, but belongs to the new year.
    land(office, "tern", "A3", 5)
    tab = office.open_tab("/fleet/{id_of(office, "tern")}")
    expect not tab.is_visible("Void Cod on note A1")
    expect tab.is_visible("Void Hake on note A1") and tab.is_visible("Void Cod on note A3")
    for number in [2, 4] { void(office, "tern", number) }
  })
}

test "a year can't end while its species has an open round" with test_tabs {
  play(() => {
    Fleet { office, tern, .. } = late_in_the_year()
    seen = Seen.of(office.send(Server.years.figures(1)))
    _ = open_round(office, 1)
    refusal = "Cod's year can't end while round 2 is open."
    expect office.send(Server.years.end(seen)) fails e and e.message == refusal
    tab = office.open_tab("/species")
    tab.click("End the year for Cod")
    expect tab.screen().contains(refusal) and held_and_owed(tern) == (500, 0)
  })
}

test "nothing lapses if the figures have changed since the officer was shown them" with test_tabs {
  play(() => {
    Fleet { office, tern, petrel, .. } = late_in_the_year()
    tab = office.open_tab("/species")
    tab.click("End the year for Cod")
    grant(office, "tern", 1, 10)

    // Or the same weight is now in one boat.
    if each(false, true) {
      grant(office, "petrel", 1, 500)
      land(office, "tern", "A3", 510)
    }

    before = (held_and_owed(tern), held_and_owed(petrel))
    expect tab.is_visible(question)
    tab.click("End it")
    expect tab.screen().contains("Those figures have changed, so nothing has lapsed.")
    expect (held_and_owed(tern), held_and_owed(petrel)) == before
  })
}

test "a late confirmation doesn't end the next year too, even if that has the same figures" {
  play(() => {
    Fleet { office, tern, .. } = fleet_without_quota()
    grant(office, "tern", 1, 1_000)
    late = Server.years.end(Seen.of(office.send(Server.years.figures(1))))
    end_year(office, 1)
    grant(office, "tern", 1, 1_000)
    expect office.send(late) fails e and e.message.starts_with("Those figures have changed")
    expect held_and_owed(tern) == (1_000, 0)
  })
}

test "an officer's own holding lapses, and so does one that's more than any single weight" {
  play(() => {
    Fleet { office, skua, .. } = fleet_without_quota()
    for name in ["tern", "skua", "skua"] { grant(office, name, 1, 10_000_000) }
    impose(office, "tern", :made_officer)
    officer = signed_in("tern")
    end_year(officer, 1)
    expect balances(officer) == [10_000_000, 0] and balances(skua) == [10_000_000, 20_000_000, 0]
  })
}

test "a year can end with nothing left to lapse" {
  play(() => {
    Fleet { office, tern, .. } = fleet_without_quota()
    land(office, "tern", "A1", 100)
    end_year(office, 1)
    expect balances(tern) == [-100]
    expect void(office, "tern", 1) fails e and e.message.contains("year has ended")
  })
}

test "a voiding that races the year's end is refused, or else the ending is" {
  play(() => {
    Fleet { office, tern, .. } = late_in_the_year()
    end = Server.years.end(Seen.of(office.send(Server.years.figures(1))))
    voiding = Server.landings.void(id_of(office, "tern"), 1, "Misread")
    simulate(only: [], () => {
      is_done = tasks.map([end, voiding, end], call => office.post_call(call).status() == 200)
      expect is_done.count(it => it) == 1
      expect balances(tern) == [1_000, 600, 500, if is_done[1] { 600 } else { 0 }]
    })
  })
}
