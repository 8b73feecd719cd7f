// Scenes run the real main on a simulated network, disk and clock.
import test_tabs { BrowserTab, css }
import server/scenarios
import ./account { joined }  // so that stet eval has it

// Starts the server and runs a scene. Put any settings that the server needs here, as in "LIMIT=5".
pub fn play(scene: fn()) {
  settings: [Str] = [
    "ADMIN_EMAIL=admin@example.com",
    "ADMIN_PASSWORD=a-password",
    "SMTP={scenarios.mail_relay_address("smtp")}",
    "MAIL_FROM=app@example.com",
    "SITE_URL=https://app.example",
  ]

  scenarios.run(main, settings: settings, scene)
}

// Reads back the table that has this label, with " | " between each row's cells.
pub fn table_rows(tab: BrowserTab, label: Str) -> List<Text> {
  grid: Text = "table[aria-label='{label}']"
  tab.texts(css("{grid} tbody td"))
    .chunks(tab.count(css("{grid} thead th")))
    .map(cells => cells.join(" | "))
}
