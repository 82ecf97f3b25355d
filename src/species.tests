import test_tabs { css }
import server/scenarios
import ./account { joined, signed_in }
import ./main { play }

with scenarios

test "an officer lists species, sees them in order, and corrects one" with test_tabs {
  play(() => {
    tab = signed_in("admin").open_tab("/species")
    expect tab.has_text(css(".empty"), "No species are listed yet")
    for name in ["Hake", "Cood"] {
      tab.type("New species", name)
      tab.click("Add species")
    }

    tab.click("Rename Cood")
    tab.type("Name", "cod")
    tab.click("Save")
    expect tab.texts(css("li strong")) == ["cod", "Hake"]
    tab.type("New species", "HAKE")
    tab.click("Add species")
    expect tab.is_visible("HAKE is already listed.")
  })
}

test "an owner can't list a species" {
  play(() => {
    expect joined("ann").send(Server.species.add("Kraken")) fails e and e.kind is :forbidden
  })
}

test "a stray space doesn't list a species twice" {
  play(() => {
    office = signed_in("admin")
    office.send(Server.species.add("North Sea cod"))
    expect office.send(Server.species.add("North  Sea cod")) fails e
      and e.message.ends_with("is already listed.")
  })
}
