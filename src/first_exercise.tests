// The example in README.md, press by press. Change the two together.
import test_tabs { css, open_tab }
import server/scenarios { checkpoint }
import ./helpers/accounts { mailed_code }
import ./helpers/screens { add_rule, click_all, sign_in_by_form }
import ./main { play }

with scenarios, test_tabs

test "a manager opens the sample and invites a trainee, who is shown her first two loads" {
  play(() => {
    (office, since) = (open_tab("/"), checkpoint())
    sign_in_by_form(office, "admin", "a-password")
    click_all(office, ["Add the sample", "Open to trainees", "Open it"])
    office.click(css("nav a", text: "People"))
    office.type("Their name", "Ann")
    office.type("Their email", "ann@example.com")
    office.click("Invite")

    desk = open_tab("/reset#{mailed_code("ann", since)}", browser: "Ann's")
    desk.type("Password", "a-password")
    click_all(desk, ["Set password", "Sign in with it"])
    sign_in_by_form(desk, "ann", "a-password")
    desk.click("First week on the gate")
    add_rule(desk, [], "Accept")
    desk.click("Run the checklist")
    expect desk.texts(css("#result :is(.badge, h2)")) == ["Wrongly accepted", "Loft conversion"]
    expect desk.texts(css("#result dd")) == ["Accept", "by rule 1", "Sort"]
    expect desk.texts(css("#result blockquote")) == ["Timber has to be picked out first."]

    desk.type("Features of rule 1", "wood")
    desk.press("enter")
    desk.type("Verdict of rule 1", "Sort")
    add_rule(desk, [], "Accept")
    desk.click("Run the checklist")
    expect desk.texts(css("#result :is(.badge, h2)")) == ["Wrongly accepted", "Unmarked tipper"]
    expect desk.texts(css("#result dd")) == ["Accept", "by rule 2", "Refuse"]
    expect desk.texts(css(".stats > div")) == ["Examples so far 2", "Versions 2"]
    expect desk.is_visible("As it stands, the checklist gets 1 of 2 right.")

    click_all(office, ["Exercises", "First week on the gate"])
    expect office.texts(css("tbody :is(.row-link, .standing, .examples-cell, .versions-cell)"))
      == ["Ann", "Working on it", "2 so far", "2"]
    office.click("Ann")
    expect office.texts(css("[role=tab]"))
      == ["Version 2 Wrongly accepted", "Version 1 Wrongly accepted"]
  })
}
