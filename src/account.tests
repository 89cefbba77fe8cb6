import test_tabs { css, open_tab }
import server/scenarios { anonymous }
import ./helpers/accounts { invited, sign_in_by_form }
import ./main { play }

test "signing in takes the right password, which its owner can change" with scenarios, test_tabs {
  play(() => {
    (_, tab) = (invited("ann"), open_tab("/"))
    sign_in_by_form(tab, "ann", "a-wrong-one")
    expect tab.is_visible("Those details don't match an account.")
    sign_in_by_form(tab, "ann", "a-password")
    tab.visit("/account")
    tab.type("Current password", "a-password")
    tab.type("New password", "another-password")
    tab.click("Change password")
    expect tab.is_visible("Your password has been changed.")
  })
}

test "a visitor is offered no way to create an account" with scenarios, test_tabs {
  play(() => {
    expect open_tab("/").texts(css("button, a")) == ["Sign in", "Forgot your password?"]
  })
}

// The call is written out, since no screen makes it.
test "nobody joins without an invitation" with scenarios {
  fields = `"name": "Bo", "email": "bo@example.com", "password": "a-password"`
  code = each("", `, "code": ""`)
  play(() => {
    reply = anonymous().post("/_calls/account/join", "\{{fields}{code}}")
    expect reply.status() == 403 and reply.contains("You need an invitation to join.")
    expect anonymous().send(Server.account.sign_in("bo@example.com", "a-password")) fails _
  })
}
