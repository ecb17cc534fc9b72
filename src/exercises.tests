import test_tabs { css }
import server/scenarios
import ./account { joined, signed_in }
import ./main { play }

with scenarios

test "a manager starts an exercise, but not without a title" with test_tabs {
  play(() => {
    tab = signed_in("admin").open_tab("/")
    tab.click("New exercise")
    tab.type("Title", " ")
    tab.click("Create")
    expect tab.is_visible("Enter a title of up to 80 characters.")
    tab.type("Title", "Monday's loads")
    tab.click("Create")
    expect tab.texts(css(".exercise-card h2")) == ["Monday's loads"]
  })
}

test "a trainee can't start an exercise" {
  play(() => {
    creating = Server.exercises.create(Details { title: "Mine" })
    expect joined("ann").send(creating) fails e and e.kind is :forbidden
  })
}
