import test_tabs { css }
import server/scenarios
import ./helpers/fixtures { empty_draft }
import ./main { play }

with scenarios

test "a manager adds, renames and removes features" with test_tabs {
  play(() => {
    (manager, id) = empty_draft()
    tab = manager.open_tab("/manage/{id}")
    tab.type("New feature", "\u{a0}")
    tab.click("Add feature")
    expect tab.is_visible("Name the feature in up to 30 characters.")
    tab.type("New feature", " asbestos ")
    tab.click("Add feature")
    tab.click("Remove steel")
    tab.click("Rename wood")
    tab.type("New name", "timber")
    tab.click("Rename")
    expect tab.texts(css(".features .tag"))
      == ["timber", "plaster", "missing paperwork", "asbestos"]
  })
}

test "a feature can't read as another does" {
  play(() => {
    (manager, id) = empty_draft()
    refused = ["Wood ", "no wood"]
    for name in refused {
      expect manager.send(Server.features.add(id, name)) fails e and e.field == "name"
      expect manager.send(Server.features.rename(id, "steel", name)) fails e and e.field == "name"
    }

    manager.send(Server.features.rename(id, "wood", "Wood"))
    expect manager.send(Server.features.rename(id, "wood", "timber")) fails e
      and e.message == "“wood” is no longer one of this exercise's features."
  })
}

test "an exercise has up to 12 features" {
  play(() => {
    (manager, id) = empty_draft()
    for number in 5..=12 { manager.send(Server.features.add(id, "feature {number}")) }
    expect manager.send(Server.features.add(id, "one more")) fails e
      and e.message == "An exercise can have up to 12 features."
  })
}

test "a doubled space doesn't make a second “no wood”" {
  play(() => {
    (manager, id) = empty_draft()
    expect manager.send(Server.features.add(id, "no  wood")) fails e
      and e.message == "A rule can already ask that by using “wood”."
  })
}

// What pasted text may have between its words, and inside them.
table Gap  | text: Str {
  space    | " "
  doubled  | "  "
  no_break | "\u{a0}"
  thin     | "\u{2009}"
  tab      | "\t"
  line_end | "\n"
  marked   | " \u{200b} "
}

table Unseen     | text: Str {
  nothing        | ""
  soft_hyphen    | "\u{ad}"
  zero_width     | "\u{200b}"
  direction_mark | "\u{200e}"
  joiner         | "\u{2060}"
}

// Returns text that a person would read as `words`.
fn disguised(words: Str, gap: Gap, unseen: Unseen, at: u8) -> Text {
  cut = Int(at) % (words.size + 1)
  "{words[..cut]}{unseen.text}{words[cut..]}".replace(" ", gap.text)
}

test "a name is refused just if it reads as what a rule can already ask, or as nothing" (
  gaps: (Gap, Gap),
  unseen: (Unseen, Unseen),
  at: (u8, u8),
) {
  others: List<Feature> = ["wood", disguised("no lid on", gaps.0, unseen.0, at.0)]
  for words in ["Wood", "no wood", "No lid on", "lid on", "no no lid on", " "] {
    expect new_name(disguised(words, gaps.1, unseen.1, at.1), others) fails _
  }

  for words in ["wood chips", "no glass", "nowood", "lid"] {
    expect new_name(disguised(words, gaps.1, unseen.1, at.1), others) succeeds
  }
}
