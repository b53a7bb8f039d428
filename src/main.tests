// Scenes run the real main on a simulated network, disk and clock.
import test_tabs { css, open_tab }
import server/scenarios
import ./account { joined, signed_in }  // so that stet eval has these

// Starts the server and runs a scene.
pub fn play(scene: fn()) {
  settings: [Str] = [
    "ADMIN_EMAIL=admin@example.com",
    "ADMIN_PASSWORD=a-password",
    "SMTP={scenarios.mail_relay_address("smtp")}",
    "MAIL_FROM=app@example.com",
    "SITE_URL=https://app.example",
  ]

  scenarios.run(main, settings: settings, scene)
}

test "anyone can see that padding an order pays in proportion, and not here"
    with scenarios, test_tabs {
  play(() => {
    tab = if each(true, false) { open_tab("/") } else { joined("ann").open_tab("/rule") }
    expect tab.texts(css(".own output")) == ["33 of 60", "45 of 60"]
    tab.type("Your order", "120")
    expect tab.texts(css(".own output")) == ["55 of 120", "45 of 120"]
    expect tab.texts(css(".outcome + .outcome output"))
      == ["45 of 120", "25 of 25", "45 of 80", "45 of 120"]
  })
}
