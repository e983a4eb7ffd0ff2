import test_tabs { open_tab }
import server/scenarios { anonymous, checkpoint, wait }
import ./helpers/accounts { invited, sign_in_by_form, signed_in }
import ./main { play }

test "signing in takes the right password, which its owner can change" with scenarios, test_tabs {
  play(() => {
    (_, tab) = (invited("ann"), open_tab("/"))
    sign_in_by_form(tab, "ann", "a-wrong-one")
    expect tab.is_visible("Those details don't match an account.")
    sign_in_by_form(tab, "ann", "a-password")
    tab.visit("/account")
    tab.type("Current password", "a-password")
    tab.type("New password", "another-password")
    tab.click("Change password")
    expect tab.is_visible("Your password has been changed.")
  })
}

test "a visitor isn't offered an account, and can't make one" with scenarios, test_tabs {
  play(() => {
    (tab, since) = (open_tab("/"), checkpoint())
    expect tab.is_visible("Sign in") and not tab.is_visible("Create an account")

    // This is written out, so that it fails if a parameter is renamed.
    refusal = anonymous().post(
      "/_calls/account/join",
      `{"name":"Ann","email":"ann@example.com","password":"a-password"}`,
    )
    expect refusal.status() == 403 and refusal.contains("You need an invitation to join.")
    joining = Server.account.join("Ann", "ann@example.com", "a-password", "123456")
    expect anonymous().send(joining) fails e and e.message == "You need an invitation to join."
    expect anonymous().send(Server.account.sign_in("ann@example.com", "a-password")) fails _
    wait(30s)
    expect since.outgoing_calls("MAIL").is_empty()
  })
}

test "the first admin can replace the name that they were given" with scenarios, test_tabs {
  play(() => {
    admin = signed_in("admin")
    tab = admin.open_tab("/account")
    tab.type("Your name", "Ada Lind")
    tab.click("Save name")
    expect admin.send(Server.account.my_name()) == "Ada Lind"
  })
}
