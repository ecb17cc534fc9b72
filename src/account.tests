import test_tabs { css, open_tab }
import server/scenarios { Reply, anonymous, checkpoint, wait }
import ../share/gate { rule }
import ./helpers/accounts { expect_no_account, invited, mailed_code, signed_in }
import ./helpers/actions { try_rules, versions_of }
import ./helpers/fixtures { monday_exercise, monday_solution }
import ./helpers/screens { sign_in_by_form }
import ./main { play, play_from_earlier, upgrade }
import ./reset

fn post_join(name: Str, code: Text?) -> Reply {
  anonymous().post_call(Server.account.join(name, "{name}@example.com", "a-password", code))
}

test "signing in takes the right password, which its owner can change" with scenarios, test_tabs {
  play(() => {
    (_, tab) = (invited("ann"), open_tab("/"))
    sign_in_by_form(tab, "ann", "a-wrong-one")
    expect tab.is_visible("Those details don't match an account.")
    sign_in_by_form(tab, "ann", "a-password")
    tab.visit("/account")
    tab.type("Current password", "a-password")
    tab.type("New password", "another-password")
    tab.click("Change password")
    expect tab.is_visible("Your password has been changed.")
  })
}

test "a visitor is told to ask for an invitation, and can't get an account from the server"
    with scenarios, test_tabs {
  play(() => {
    (tab, since) = (open_tab("/"), checkpoint())
    expect tab.is_visible("No account? Ask your manager for an invitation.")
    expect tab.texts(css("button")) == ["Sign in"]

    for code in [none, some("12345678")] {
      expect post_join("eve", code).contains("You need an invitation")
    }

    // `Server.account.join` would follow a renamed parameter, as an old page can't.
    old_call = `{"name":"Eve","email":"eve@example.com","password":"a-password","code":"1234"}`
    expect anonymous().post("/_calls/account/join", old_call).contains("You need an invitation")

    anonymous().send(Server.reset.send_link("eve@example.com"))
    wait(1m)
    expect since.outgoing_calls("MAIL").is_empty()
    expect_no_account("eve")
  })
}

test "a code to join that was mailed earlier is no use" with scenarios {
  play_from_earlier(() => {
    since = checkpoint()
    expect anonymous().post("/earlier/mail_code/eve", "").status() == 204
    code = mailed_code("eve", since)
    upgrade()
    expect post_join("eve", code).contains("You need an invitation")
    expect_no_account("eve")
  })
}

test "someone who joined by themselves keeps their password and their versions" with scenarios {
  play_from_earlier(() => {
    expect anonymous().post("/earlier/join/ann", "").status() == 204
    ((_, id), before) = (monday_exercise(), signed_in("ann"))
    expect try_rules(before, id, []) == "Bricks"
    expect try_rules(before, id, [rule([], :accept)]) == "Fence"
    upgrade()

    ann = signed_in("ann")
    expect versions_of(ann, id).map(it => it.rules.size) == [0, 1]
    expect try_rules(ann, id, monday_solution()) is none
    expect versions_of(ann, id).map(it => it.rules.size) == [0, 1, 4]
  })
}
