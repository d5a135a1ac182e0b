// Scenes run the real main on a simulated network, disk and clock.
import test_tabs { css }
import server/scenarios
import ./account { joined }  // so that stet eval has it
import ./items { ItemDetails }
import ./roster
import ./scenes { new_game }

// Starts the server and runs a scene. Put any settings that the server needs here, as in "LIMIT=5".
pub fn play(scene: fn()) {
  settings: [Str] = [
    "ADMIN_EMAIL=admin@example.com",
    "ADMIN_PASSWORD=a-password",
    "SMTP={scenarios.mail_relay_address("smtp")}",
    "MAIL_FROM=app@example.com",
    "SITE_URL=https://app.example",
  ]

  scenarios.run(main, settings: settings, scene)
}

test "every screen fits a phone, even with the longest texts" with scenarios, test_tabs {
  set_time_limit(3m)
  play(() => {
    game = new_game()
    player = game.hunt.add_player("cy", "W".repeat(30), :whale)
    item = game.hunt.add_item(ItemDetails {
      name: "W".repeat(60),
      hint: "W".repeat(200),
      unit: "W".repeat(12),
    })

    find = game.enter(player, item, 999_999_998.125, description: "W".repeat(140))
    game.rule(find, :accept, reason: "W".repeat(200))
    game.hunt.host.send(game.measuring(find, -999_999_997.125, reason: "W".repeat(200)))
    _ = game.enter(game.fox, item, 999_999_999.125)
    player.send(Server.roster.leave(game.hunt.id))

    tab = game.hunt.host.open_tab("/")
    tab.resize(each(320, 360), 740)
    for screen in [
      "",
      "/claims",
      "/teams",
      "/judge",
      "/host",
      "/items/{item}",
      "/claims/{item}/1",
    ] {
      tab.visit("/hunts/{game.hunt.id}{screen}")
      expect (screen, tab.overflows_horizontally(css("html"))) == (screen, false)
    }
  })
}
