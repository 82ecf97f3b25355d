// Scenes run the real main on a simulated network, disk and clock.
import test_tabs { BrowserTab, css, open_tab }
import server/scenarios
import ./account { join_by_form, joined, sign_in_by_form }  // `joined` is for stet eval.
import ./helpers { table_rows }
import ./offers { fill_in_offer }

// Starts the server and runs a scene.
pub fn play(scene: fn()) {
  settings: [Str] = [
    "ADMIN_EMAIL=admin@example.com",
    "ADMIN_PASSWORD=a-password",
    "SMTP={scenarios.mail_relay_address("smtp")}",
    "MAIL_FROM=app@example.com",
    "SITE_URL=https://app.example",
  ]

  scenarios.run(main, settings: settings, scene)
}

table Owner | boat: Str | registration: Str | side: Str   | kilograms: Str | limit: Str {
  ann       | "Tern"    | "PD 340"          | "Lease out" | "500"          | "2.00"
  bo        | "Skua"    | "PD 12"           | "Lease out" | "400"          | "2.50"
  cy        | "Petrel"  | "PD 9"            | "Take on"   | "800"          | "3.00"
}

// This presses what README.md says to, in the same order.
test "the README's example settles with its figures" with scenarios, test_tabs {
  set_time_limit(2m)
  play(() => {
    tab = open_tab("/")
    for owner in Owner.all {
      join_by_form(tab, owner.name)
      tab.click("Sign out")
    }

    sign_in_by_form(tab, "admin", "a-password")
    tab.click("Species")
    tab.type("New species", "Cod")
    tab.click("Add species")
    for owner in Owner.all {
      tab.click("Fleet")
      tab.click("Register a boat for {owner.name}@example.com")
      tab.type("Boat's name", owner.boat)
      tab.type("Registration", owner.registration)
      tab.click("Register")
      if owner is :cy { continue }
      tab.click("Adjust quota")
      tab.type("Species", "Cod")
      tab.type("Kilograms", "1000")
      tab.type("Reason", "Allowance")
      tab.click("Save")
    }

    tab.click("Market")
    tab.click("Open a round")
    tab.type("Species", "Cod")
    tab.click("Open the round")
    for owner in Owner.all {
      visit_round_as(tab, owner.name)
      fill_in_offer(tab, owner.side, owner.kilograms, owner.limit)
      tab.click("Make a sealed offer")
    }

    visit_round_as(tab, "admin")
    tab.click("Close it now")
    tab.click("Close and settle")
    expect tab.texts(css(".outcome dd")) == ["£2.50", "800 kg", "£2,000.00"]
    expect table_rows(tab, "Offers") == [
      "Tern (PD 340) | 1 | Lease out | £2.00 | 500 kg | 500 kg | 500 kg | Receives £1,250.00",
      "Skua (PD 12) | 2 | Lease out | £2.50 | 400 kg | 400 kg | 300 kg | Receives £750.00",
      "Petrel (PD 9) | 3 | Take on | £3.00 | 800 kg | 800 kg | 800 kg | Pays £2,000.00",
    ]
    tab.click("Fleet")
    expect table_rows(tab, "Boats") == [
      "Petrel | PD 9 | cy | 0 kg | 800 kg | 0 kg",
      "Skua | PD 12 | bo | 0 kg | 700 kg | 0 kg",
      "Tern | PD 340 | ann | 0 kg | 500 kg | 0 kg",
    ]
  })
}

fn visit_round_as(tab: BrowserTab, name: Str) {
  tab.click("Sign out")
  sign_in_by_form(tab, name, "a-password")
  tab.click("Cod")
}
