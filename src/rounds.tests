import test_tabs { css, open_blank_tab }
import server/scenarios { anonymous, wait }
import ./account { joined, sign_in_by_form, signed_in }
import ./helpers { add_species, open_round, owner, seen_round }
import ./main { play }

with scenarios

const only_later = "A closing time can only be put later. You can close the round early instead."

test "an officer opens a round in their own time zone, and the market lists it" with test_tabs {
  play(() => {
    office = signed_in("admin")
    (_, hake) = (add_species(office, "Cod"), add_species(office, "Hake"))
    tab = open_blank_tab()
    tab.set_time_zone("Europe/Oslo")
    tab.visit("/")
    sign_in_by_form(tab, "admin", "a-password")
    expect tab.is_visible("No round is open just now.")
    tab.click("Open a round")
    expect tab.value("Closing time") == "2027-03-08T12:00"
    tab.type("Species", "Cod")
    tab.type("Closing time", "2027-03-05T13:00")
    tab.click("Open the round")
    expect tab.address() == "/rounds/1" and tab.is_visible("Open for offers")

    _ = open_round(office, hake)
    tab.click("Market")
    expect tab.texts(css(".tile h3")) == ["Hake", "Cod"]
    expect tab.is_visible("Round 1 · Mar 5, 2027, 1:00 PM")
    expect "{anonymous().send(Server.market.round(1)).closes_at}" == "2027-03-05T12:00:00.000Z"
  })
}

test "an officer moves a round's closing time, and then cancels it" with test_tabs {
  play(() => {
    office = signed_in("admin")
    tab = office.open_tab("/rounds/{open_round(office, add_species(office, "Cod"))}")
    tab.click("Change the closing time")

    // The field doesn't show the saved time's seconds, and mustn't drop them.
    tab.click("Save")
    expect not tab.is_visible("Save")

    tab.click("Change the closing time")
    for earlier in ["2027-02-28T12:00", "2027-03-02T08:59"] {
      tab.type("Closing time", earlier)
      tab.click("Save")
      expect tab.is_visible(only_later)
    }

    tab.type("Closing time", "2027-03-04T12:00")
    tab.click("Save")
    expect tab.has_text(css("hgroup"), "Closes in 3 days, on Mar 4, 2027, 12:00 PM")

    tab.click("Cancel the round")
    tab.type("Reason, which everyone will see", "The fishery is closed.")
    tab.click("Cancel it")
    expect tab.has_text(css(".alert"), "nothing was traded: The fishery is closed.")
    expect anonymous().send(Server.market.open_rounds()).is_empty()
  })
}

test "a round isn't opened for the past, the far future, or a species that has one" {
  play(() => {
    office = signed_in("admin")
    cod = add_species(office, "Cod")
    expect office.send(Server.rounds.open(cod, Clock.now() - 1s)) fails e
      and e.message == "That time has already passed."
    expect office.send(Server.rounds.open(cod, Clock.now() + 24h * 32)) fails e
      and e.message == "Choose a time within the next 31 days."
    expect office.send(Server.rounds.open(9, Clock.now() + 1h)) fails e and e.kind is :not_found
    _ = open_round(office, cod)
    expect open_round(office, cod) fails e and e.message == "Round 1 is already open for Cod."
  })
}

test "a closing time can be kept, or put up to 31 days ahead, and never brought forward" {
  play(() => {
    office = signed_in("admin")
    number = office.send(Server.rounds.open(add_species(office, "Cod"), Clock.now() + 24h * 7))
    due = seen_round(office, number).value.closes_at
    for earlier in [Clock.now() + 2s, Clock.now() + 24h * 6, due - 1ms] {
      expect office.send(Server.rounds.move(number, Edit.of(due, earlier))) fails e
        and e.message == only_later
    }

    expect office.send(Server.rounds.move(number, Edit.of(due, Clock.now() + 24h * 32))) fails e
      and e.message == "Choose a time within the next 31 days."
    for allowed in [due, due + 24h] {
      _ = office.send(Server.rounds.move(number, Edit.of(due, allowed)))
      expect seen_round(office, number).value.closes_at == allowed
    }
  })
}

test "a round isn't moved or canceled by an owner, from an old screen, or once it's due" {
  play(() => {
    (office, ann) = (signed_in("admin"), joined("ann"))
    number = open_round(office, add_species(office, "Cod"))
    seen = seen_round(office, number)
    later = Edit.of(seen.value.closes_at, seen.value.closes_at + 1h)
    expect open_round(ann, 1) fails e and e.kind is :forbidden
    expect ann.send(Server.rounds.move(number, later)) fails e and e.kind is :forbidden
    expect ann.send(Server.rounds.cancel(seen, "No")) fails e and e.kind is :forbidden

    _ = office.send(Server.rounds.move(number, later))
    expect office.send(Server.rounds.cancel(seen, "No")) fails e and e.code == "changed_elsewhere"

    wait(25h)
    expect office.send(Server.rounds.move(number, later)) fails e
      and e.message == "Round 1 has closed."
    expect office.send(Server.rounds.cancel(seen_round(office, number), "No")) fails e
      and e.message == "Round 1 has closed."
  })
}
