// Try it, where a manager sees what a trainee would be shown for a checklist.
import test_tabs { css }
import server/scenarios { wait }
import ../share/gate { Rule, Verdict, rule }
import ./helpers/accounts { invited }
import ./helpers/actions { FeatureChange, move_to, try_rules }
import ./helpers/fixtures { monday_exercise }
import ./helpers/screens { add_rule }
import ./main { play }

with scenarios, test_tabs

test "a manager tries a checklist on a draft, and sees what a trainee would" {
  play(() => {
    (manager, id) = monday_exercise(:draft)
    tab = manager.open_tab("/manage/{id}")
    tab.click("Try it")
    expect tab.texts(css("#result h2")) == ["Bricks"]
    add_rule(tab, ["plaster"], "Accept")
    tab.click("Loads")
    tab.click("Try it")
    expect tab.texts(css("#result h2")) == ["Ceiling"]
    expect tab.is_visible("As it stands, the checklist gets 1 of 5 right.")
  })
}

test "a trial checklist isn't judged by a feature that has since been renamed" {
  play(() => {
    (manager, id) = monday_exercise(:draft)
    tab = manager.open_tab("/manage/{id}")
    tab.click("Try it")
    add_rule(tab, ["no wood", "no plaster", "no missing paperwork"], "Accept")
    tab.click("Loads")
    tab.click("Rename wood")
    tab.type("New name", "timber")
    tab.click("Rename")
    tab.click("Try it")
    expect tab.texts(css("#result h2")) == ["This checklist can't be run"]
    expect tab.is_visible("“wood” is no longer one of this exercise's features.")
    expect tab.count(css(".example")) == 0
  })
}

test "Try it says what a trainee's first run does, however the features change" {
  set_time_limit(5m)
  play(() => {
    ((manager, id), ann) = (monday_exercise(:draft), invited("ann"))
    (asked, change) = (each("wood", "no wood", "steel", "no steel"), each(FeatureChange.all))
    tab = manager.open_tab("/manage/{id}?tab=try_out")
    var rules = List<Rule>()
    plan: List<(Str, Verdict)> = [
      ("plaster", :refuse),
      ("missing paperwork", :refuse),
      (asked, :sort),
      ("no steel", :accept),
    ]
    for (words, verdict) in plan {
      add_rule(tab, [words], verdict.label)
      rules.push(rule([words], verdict))
    }

    change.make(manager, id)
    move_to(manager, id, :open)
    wait(5s)
    revealed = try_rules(ann, id, rules) catch refusal {
      expect tab.has_text(css("#result"), refusal.message) and tab.count(css(".example")) == 0
      return
    }

    expect tab.texts(css("#result h2")) == [revealed else "This checklist would pass"]
  })
}
