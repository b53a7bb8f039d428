import test_tabs { css, open_tab }
import server/scenarios { anonymous, checkpoint, wait }
import ./factory {
  an_open_week_of_two_products, id_of, joined, mailed_code, open_week, play, post_join, press_save,
  sign_in_by_form, signed_in,
}
import ./people

test "signing in takes the right password, which its owner can change" with scenarios, test_tabs {
  play(() => {
    (_, tab) = (joined("ann"), open_tab("/"))
    sign_in_by_form(tab, "ann", "a-wrong-one")
    expect tab.is_visible("Those details don't match an account.")
    sign_in_by_form(tab, "ann", "a-password")
    tab.visit("/account")
    tab.type("Current password", "a-password")
    tab.type("New password", "another-password")
    tab.click("Change password")
    expect tab.is_visible("Your password has been changed.")
  })
}

test "nobody joins without the code that was mailed to their address" with scenarios {
  play(() => {
    since = checkpoint()
    _ = post_join("ann", none)
    expect post_join("bo", mailed_code("ann", since)).contains("That code is wrong")
    expect anonymous().send(Server.account.sign_in("bo@example.com", "a-password")) fails _
  })
}

test "a visitor who joins by the form is shown no distributor" with scenarios, test_tabs {
  play(() => {
    (_, tab, since) = (an_open_week_of_two_products(), open_tab("/"), checkpoint())
    tab.click("Create an account")
    tab.type("Email", "mal@example.com")
    tab.type("Name", "mal")
    tab.type("Password", "a-password")
    tab.click("Join")
    tab.type("Code", mailed_code("mal", since))
    tab.click("Join")
    expect tab.is_visible("You're nearly in")
    for name in ["Alder", "Birch", "Cedar"] { expect not tab.screen().contains(name) }
  })
}

test "a buyer whose session ends signs in again, and saves what they had typed"
    with scenarios, test_tabs {
  play(() => {
    ((firms, _, _), admin) = (an_open_week_of_two_products(), signed_in("admin"))
    (tab, ann_id) = (firms[0].buyer.open_tab("/"), id_of(admin, "ann"))
    tab.type("New cases needed of Flour", "70")
    admin.send(Server.people.set_disabled(ann_id, true))
    wait(1m)
    expect tab.is_visible("Your session has ended.") and not tab.is_visible("Save request")

    admin.send(Server.people.set_disabled(ann_id, false))
    sign_in_by_form(tab, "ann", "a-password")
    expect tab.value("New cases needed of Flour") == "70"
    expect press_save(tab, "Save request") == :saved and open_week().entries[0].need() == 70
  })
}
