import test_tabs { css }
import server/scenarios { TestClient }
import ./account { joined, signed_in }
import ./helpers {
  deduct, end_year, expect_search_finds_all, fleet_without_quota, grant, land, owner, Reader,
  Spelling, table_rows, void,
}
import ./main { play }
import ./people { id_of }

with scenarios

test "an officer registers a newcomer's boat, and corrects its name" with test_tabs {
  play(() => {
    (_, tab) = (joined("ann"), signed_in("admin").open_tab("/fleet"))
    tab.click("Register a boat for ann@example.com")
    tab.type("Boat's name", "Turn")
    tab.type("Registration", "PD 340")
    tab.click("Register")
    tab.click("Edit details")
    tab.type("Boat's name", "Tern")
    tab.click("Save")
    tab.click("Fleet")
    expect table_rows(tab, "Boats") == ["Tern | PD 340 | ann | 0 kg | 0 kg | 0 kg"]
    expect not tab.has_text(css("main"), "Waiting")
  })
}

// Each boat has the most of one figure, and sorting the weights as text would give other orders.
fn fishing_office() -> TestClient {
  office = fleet_without_quota().office
  grant(office, "tern", 1, 400)
  land(office, "tern", "A1", 530)
  void(office, "tern", 1)
  land(office, "tern", "A1", 350)
  land(office, "tern", "A1", 9, species: 2)
  grant(office, "skua", 1, 1_300)
  deduct(office, "skua", 300)
  land(office, "petrel", "A2", 80)
  office
}

test "the list has what each boat has landed this year, holds and owes of a chosen species"
    with test_tabs {
  play(() => {
    office = fishing_office()
    tab = office.open_tab("/fleet")
    expect table_rows(tab, "Boats") == [
      "Petrel | PD 9 | petrel | 80 kg | 0 kg | 80 kg",
      "Skua | PD 12 | skua | 0 kg | 1,000 kg | 0 kg",
      "Tern | PD 340 | tern | 350 kg | 50 kg | 0 kg",
    ]

    end_year(office, 1)
    land(office, "skua", "A3", 5)
    tab.reload()
    expect table_rows(tab, "Boats") == [
      "Petrel | PD 9 | petrel | 0 kg | 0 kg | 80 kg",
      "Skua | PD 12 | skua | 5 kg | 0 kg | 5 kg",
      "Tern | PD 340 | tern | 0 kg | 0 kg | 0 kg",
    ]

    tab.type("Species shown", "Hake")
    expect table_rows(tab, "Boats")[2] == "Tern | PD 340 | tern | 9 kg | 0 kg | 9 kg"
    tab.reload()
    expect table_rows(tab, "Boats")[2] == "Tern | PD 340 | tern | 9 kg | 0 kg | 9 kg"
  })
}

test "the list sorts by each weight" with test_tabs {
  play(() => {
    tab = fishing_office().open_tab("/fleet")
    for (heading, order) in [
      ("Landed this year", "Skua Petrel Tern"),
      ("Holds", "Petrel Tern Skua"),
      ("Owes", "Tern Skua Petrel"),
    ] {
      tab.click(heading)
      expect tab.texts(css("tbody a")).join(" ") == order
    }
  })
}

test "the list's search finds a boat by all that it shows" with test_tabs {
  set_time_limit(2m)
  play(() => {
    _ = fishing_office()
    expect_search_finds_all(each(Reader.all).tab("admin", "/fleet"), "Boats")
  })
}

// Text that's pasted from a document often has a no-break space or a long dash.
const respellings: List<Registration> = ["pd-ANN", "PD\u{a0}ann", "PD–ann", "PD.ann"]

test "a registration is one boat's however it's written, and an owner has one boat" {
  play(() => {
    office = signed_in("admin")
    (_, _) = (owner(office, "ann"), joined("bo"))
    for registration in respellings {
      again = Details { name: "Tern", registration }
      expect office.send(Server.fleet.register(id_of(office, "bo"), again)) fails e
        and e.message == "Another boat is registered as {registration}."
    }

    second = Details { name: "Tern", registration: "PD 2" }
    expect office.send(Server.fleet.register(id_of(office, "ann"), second)) fails e
      and e.message == "A boat has already been registered to them."
  })
}

test "a boat isn't registered to an officer, to someone who is only invited, or by its owner" {
  play(() => {
    (office, ann) = (signed_in("admin"), joined("ann"))
    office.send(Server.people.invite("bo", "bo@example.com", :owner))
    expect office.send(Server.fleet.newcomers()).map(it => it.name) == ["ann"]

    tern = Details { name: "Tern", registration: "PD 340" }
    for name in ["admin", "bo"] {
      expect office.send(Server.fleet.register(id_of(office, name), tern)) fails e
        and e.message.contains("an owner whose account is in use")
    }

    expect ann.send(Server.fleet.register(id_of(office, "ann"), tern)) fails e
      and e.kind is :forbidden
  })
}

test "a registration is refused just if another boat's has the same letters and digits" (
  first: Spelling,
  others: [Spelling; 6],
) {
  play(() => {
    office = signed_in("admin")
    (_, _) = (owner(office, "ann"), owner(office, "bo"))
    expect set_registration(office, "ann", first.of(3)) == 200
    for other in others {
      expect set_registration(office, "bo", other.of(3)) == 400
      expect set_registration(office, "bo", other.of(34)) == 200
      expect set_registration(office, "ann", other.of(3)) == 200
    }
  })
}

// Returns the reply's status.
fn set_registration(office: TestClient, name: Str, registration: Registration) -> Int {
  boat = office.send(Server.fleet.one(id_of(office, name)))
  change = Edit.of(boat.details, Details { name: "Tern", registration })
  office.post_call(Server.fleet.correct(boat.owner_id, change)).status()
}
