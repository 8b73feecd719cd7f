// Scenes run the real main on a simulated network, disk and clock.
import test_tabs { BrowserTab, css }
import server/scenarios
import ./account { joined }  // so that stet eval has it

// Starts the server and runs a scene.
pub fn play(scene: fn()) { play_with(scenarios.no_other_programs, scene) }

// The scene can run `other_programs` too. Put the server's settings here, as in "LIMIT=5".
pub fn play_with(other_programs: concurrent fn(Str) -> u8, scene: fn()) {
  settings: [Str] = [
    "ADMIN_EMAIL=admin@example.com",
    "ADMIN_PASSWORD=a-password",
    "SMTP={scenarios.mail_relay_address("smtp")}",
    "MAIL_FROM=app@example.com",
    "SITE_URL=https://app.example",
  ]

  scenarios.run(main, settings: settings, other_programs: other_programs, scene)
}

// Reads back the table that has this label, with " | " between each row's cells.
pub fn table_rows(tab: BrowserTab, label: Str) -> List<Text> {
  grid: Text = "table[aria-label='{label}']"
  tab.texts(css("{grid} tbody td"))
    .chunks(tab.count(css("{grid} thead th")))
    .map(cells => cells.join(" | "))
}
