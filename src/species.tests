import test_tabs { css }
import server/scenarios
import ./account { joined, signed_in }
import ./helpers { Gap, Spelling }
import ./main { play }

with scenarios

test "an officer lists species, sees them in order, and corrects one" with test_tabs {
  play(() => {
    tab = signed_in("admin").open_tab("/species")
    expect tab.has_text(css(".empty"), "No species are listed yet")
    for name in ["Hake", "Cood"] {
      tab.type("New species", name)
      tab.click("Add species")
    }

    tab.click("Rename Cood")
    tab.type("Name", "cod")
    tab.click("Save")
    expect tab.texts(css("li strong")) == ["cod", "Hake"]
    tab.type("New species", "HAKE")
    tab.click("Add species")
    expect tab.is_visible("HAKE is already listed.")
  })
}

test "an owner can't list a species" {
  play(() => {
    expect joined("ann").send(Server.species.add("Kraken")) fails e and e.kind is :forbidden
  })
}

test "a stray space doesn't list a species twice" {
  play(() => {
    office = signed_in("admin")
    office.send(Server.species.add("North Sea cod"))
    expect office.send(Server.species.add("North  Sea cod")) fails e
      and e.message.ends_with("is already listed.")
  })
}

// How a gap looks on the page.
table look(gap: Gap) -> Str {
  :hyphen or :hard_hyphen or :long_dash => "-"
  :dot                                  => "."
  :nothing                              => ""
  else                                  => " "
}

test "a species is refused just if one that's listed reads the same" (
  drawn: [(Spelling, Bool); 12],
) {
  play(() => {
    office = signed_in("admin")
    var listed = Set<(Text, Int)>()
    for (spelling, is_other) in drawn {
      number = if is_other { 4 } else { 3 }
      is_new = listed.add((look(spelling.gap), number))
      reply = office.post_call(Server.species.add(spelling.of(number)))
      expect reply.status() == if is_new { 200 } else { 400 }
    }
  })
}
