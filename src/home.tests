import test_tabs { css }
import server/scenarios
import ./helpers/accounts { invited, signed_in }
import ./helpers/actions { move_to, try_rules }
import ./helpers/fixtures { monday_exercise, monday_solution }
import ./main { play }

with scenarios, test_tabs

test "a new yard tells each person what comes next" {
  play(() => {
    expect invited("ann").open_tab("/").is_visible("No exercise is open yet")
    expect signed_in("admin").open_tab("/").is_visible("Set your first exercise")
  })
}

test "a trainee's list has no drafts and only their own figures, and a manager's has everyone's" {
  play(() => {
    (ann, bo, cy) = (invited("ann"), invited("bo"), invited("cy"))
    ((manager, first), (_, closed), _, _) =
      (monday_exercise(), monday_exercise(), monday_exercise(), monday_exercise(:draft))
    for trainee in [copy ann, copy bo, copy cy] { _ = try_rules(trainee, first, []) }
    _ = try_rules(ann, first, monday_solution())
    _ = try_rules(ann, first, [])  // This doesn't take her pass away.
    _ = try_rules(bo, closed, [])
    move_to(manager, closed, :closed)

    tab = ann.open_tab("/")
    expect tab.texts(css(".exercise-card .badge"))
      == ["Not started", "Passed", "Not started", "Closed"]
    expect tab.texts(css(".summary")) == ["1 example needed · 3 versions"]
    expect bo.open_tab("/").texts(css(".summary"))
      == ["1 example so far · 1 version", "1 example so far · 1 version"]

    office = manager.open_tab("/")
    expect office.texts(css(".stage")) == ["Draft", "Open", "Open", "Closed"]
    expect office.texts(css(".summary")) == [
      "5 loads",
      "5 loads · 0 started · 0 passed",
      "5 loads · 3 started · 1 passed",
      "5 loads · 1 started · 0 passed",
    ]
  })
}
