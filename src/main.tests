// Scenes run the real main on a simulated network, disk and clock.
import test_tabs
import server/scenarios
import ./sample { busy_season }

// Starts the server and runs a scene. Put any settings that the server needs here, as in "LIMIT=5".
pub fn play(scene: fn()) {
  settings: [Str] = [
    "ADMIN_EMAIL=admin@example.com",
    "ADMIN_PASSWORD=a-password",
    "SMTP={scenarios.mail_relay_address("smtp")}",
    "MAIL_FROM=app@example.com",
    "SITE_URL=https://app.example",
  ]

  scenarios.run(main, settings: settings, scene)
}

test "a member who clicks and types at random breaks nothing" with scenarios, test_tabs {
  set_time_limit(5m)
  play(() => {
    (amara, _, ingrid) = busy_season()
    for address in ["/", "/results/5", "/results/3/replace", "/results/5/correct", "/import"] {
      amara.open_tab(address).run_random_steps(25)
    }

    for address in ["/defects/1", "/steps"] { ingrid.open_tab(address).run_random_steps(25) }
  })
}
