// A running time limit only goes once the host has been asked.
import test_tabs { BrowserTab, css }
import server/scenarios { wait }
import ./main { play }
import ./scenes { TestHunt, leaf, new_game, new_hunt }

with scenarios, test_tabs

const minutes_field = "Minutes from now"

// To the nearest second, since each call takes a moment.
fn seconds_left(hunt: TestHunt) -> Int? {
  end = try hunt.overview().timing.ends_at
  (end.ms() - scenarios.checkpoint().at + 500).floor_div(1_000)
}

fn is_asked_for_a_number(tab: BrowserTab) -> Bool {
  tab.texts(css(".field-error")) == ["Enter a number of minutes, up to two weeks."]
}

test "a second press of Start or Restart keeps the time limit, and asks for a number" {
  play(() => {
    hunt = new_hunt()
    _ = hunt.add_item(leaf)
    tab = hunt.host.open_tab("/hunts/{hunt.id}/host")
    expect tab.attribute(minutes_field, "placeholder") == "No limit"
    tab.type(minutes_field, "30")
    tab.click("Start the hunt")
    wait(1s)
    tab.click("Set the time left")
    expect seconds_left(hunt) == 30 * 60 - 1 and is_asked_for_a_number(tab)
    tab.press_in(minutes_field, "enter")
    expect seconds_left(hunt) == 30 * 60 - 1 and is_asked_for_a_number(tab)
    expect tab.attribute(minutes_field, "placeholder") is none

    tab.type(minutes_field, "10")
    tab.click("Set the time left")
    expect seconds_left(hunt) == 10 * 60

    wait(11m)
    expect tab.attribute(minutes_field, "placeholder") == "No limit"
    tab.type(minutes_field, "5")
    tab.press("enter")
    wait(1s)
    tab.press("enter")
    expect hunt.overview().stage is :hunting and seconds_left(hunt) == 5 * 60 - 1
  })
}

test "an empty field doesn't restart a hunt whose time ran out before the page knew" {
  play(() => {
    hunt = copy new_game().hunt
    hunt.start(minutes: 1)
    tab = hunt.host.open_tab("/hunts/{hunt.id}/host")
    tab.set_network(:offline)
    wait(61s)
    tab.click("Set the time left")
    tab.set_network(:ok)
    wait(30s)
    expect hunt.overview().stage is :judging
  })
}

const remove = "Remove the time limit"

test "removing the time limit asks first, and does nothing once time has run out" {
  play(() => {
    game = new_game()
    hunt = copy game.hunt
    (tab, anns) =
      (hunt.host.open_tab("/hunts/{hunt.id}/host"), game.fox.open_tab("/hunts/{hunt.id}"))
    expect not tab.is_visible(remove)
    tab.type(minutes_field, "30")
    tab.click("Set the time left")
    tab.click(remove)
    tab.click("Cancel")
    wait(3s)
    expect seconds_left(hunt) == 30 * 60 - 3 and anns.count(css(".countdown")) == 1

    tab.click(remove)
    tab.click("Remove it")
    wait(3s)
    expect anns.count(css(".countdown")) == 0 and not tab.is_visible(remove)
    wait(31m)
    _ = game.enter(game.fox, game.leaf, 30)

    tab.type(minutes_field, "1")
    tab.click("Set the time left")
    tab.click(remove)
    wait(2m)
    tab.click("Remove it")
    expect tab.has_text(css("dialog"), "Time has run out, so this did nothing.")
    expect game.enter(game.fox, game.leaf, 31) fails e and e.message.starts_with("Time's up")
    tab.click("Cancel")
    expect tab.texts(css(".stage")) == ["Time's up"] and not tab.is_visible(remove)
  })
}

test "a limit isn't removed if the clock was changed while the host was being asked" {
  play(() => {
    hunt = copy new_game().hunt
    hunt.start(minutes: 30)
    tab = hunt.host.open_tab("/hunts/{hunt.id}/host")
    tab.click(remove)
    if each(false, true) { hunt.stop() } else { hunt.start(minutes: 10) }
    wait(each(0s, 5s))
    changed = hunt.overview().timing
    for _ in 0..2 {
      tab.click("Remove it")
      expect tab.has_text(css("dialog"), "The clock was changed meanwhile, so this did nothing.")
      expect hunt.overview().timing == changed
    }
  })
}

type Choice = Int where 0 <= it <= 5

// `press` takes any of the buttons that the clock, or its question, has at the time.
type Step = type_a_minute | enter | press(Choice) | pause | let_time_run_out | set_elsewhere
type Steps = List<Step> where it.size <= 20

test "whatever the host presses, a running limit only goes when they answer a question" (
  steps: Steps,
) {
  set_time_limit(3m)
  play(() => {
    hunt = new_hunt()
    _ = hunt.add_item(leaf)
    hunt.start(minutes: 1)
    tab = hunt.host.open_tab("/hunts/{hunt.id}/host")
    for step in steps {
      (before, is_asking) = (hunt.overview(), tab.count(css("dialog[open]")) > 0)
      buttons = if is_asking { "dialog[open] button" } else { ".bottoms button" }
      has_field = not is_asking and before.stage is not :finished
      match step {
        :type_a_minute => if has_field { tab.type(minutes_field, "1") }
        :enter => if has_field { tab.press_in(minutes_field, "enter") }
        :press(choice) => {
          labels = tab.texts(css(buttons))
          tab.click(css(buttons, text: labels[choice % labels.size]))
        }
        :pause => wait(1s)
        :let_time_run_out => wait(2m)
        :set_elsewhere => hunt.start(minutes: 1)
      }

      wait(2s)
      after = hunt.overview()
      is_unlimited = after.stage is :hunting and after.timing.ends_at is none
      if is_asking and is_unlimited and after.timing != before.timing {
        expect before.stage is :hunting  // An answer that comes too late restarts nothing.
      } else if before.stage is :hunting and before.timing.ends_at is not none {
        expect not is_unlimited
      }
    }
  })
}
