// Which feature Enter picks in a rule's field.
import test_tabs { BrowserTab, css }
import server/scenarios
import ./features
import ./helpers/accounts { invited }
import ./helpers/actions { move_to }
import ./helpers/fixtures { small_exercise }
import ./main { play }

with scenarios, test_tabs

// Returns Ann's screen for Small, with these features added.
fn editor_with(added: [Str]) -> BrowserTab {
  (manager, id) = small_exercise(:draft)
  for name in added { manager.send(Server.features.add(id, Text(name))) }
  move_to(manager, id, :open)
  invited("ann").open_tab("/exercises/{id}")
}

test "Enter picks a name that's typed in full, and otherwise the first that has the words" {
  play(() => {
    tab = editor_with(["wet slabs", "slabs"])
    for at, words in ["slabs", "no slabs", "wet"] {
      tab.click("Add a rule")
      tab.type("Features of rule {at + 1}", words)
      tab.press("enter")
    }

    expect tab.texts(css(".editor .chip")) == ["slabs ×", "no slabs ×", "wet slabs ×"]
  })
}

test "Enter picks no other feature in place of one that the rule already asks about" {
  play(() => {
    tab = editor_with(["slabs", "wet slabs"])
    tab.click("Add a rule")
    for words in ["no slabs", "slabs"] {
      tab.type("Features of rule 1", words)
      tab.press("enter")
    }

    expect tab.texts(css(".editor .chip")) == ["no slabs ×"]
    expect tab.value("Features of rule 1") == "slabs"
  })
}

test "every name picks itself, in any order of features, and whatever its capitals and spacing" {
  set_time_limit(5m)
  play(() => {
    // Each is inside another, or inside another's opposite, or differs from one only by an accent.
    names: List<Str> = ["piano slabs", "slabs", "slab", "wet slabs", "no", "pavé", "pave", "Ash"]
    tab = editor_with(if each(false, true) { names.reversed() } else { copy names })
    is_sloppy = each(false, true)
    tab.click("Add a rule")
    for name in names {
      for words in [Text(name), "no {name}"] {
        sloppy: Text = " {words.upper_ascii().replace(" ", "  ")} "
        tab.type("Features of rule 1", if is_sloppy { sloppy } else { copy words })
        tab.press("enter")
        expect tab.texts(css(".editor .chip")) == ["{words} ×"]
        tab.press("backspace")
      }
    }
  })
}
