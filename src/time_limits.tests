// A running time limit only goes once the host has been asked.
import test_tabs { BrowserTab, css }
import server/scenarios { wait }
import ./main { play }
import ./scenes { TestHunt, leaf, new_hunt }

with scenarios, test_tabs

const minutes_field = "Minutes from now"

// To the nearest second, since each call takes a moment.
fn seconds_left(hunt: TestHunt) -> Int? {
  end = try hunt.overview().timing.ends_at
  (end.ms() - scenarios.checkpoint().at + 500).floor_div(1_000)
}

fn is_asked_for_a_number(tab: BrowserTab) -> Bool {
  tab.texts(css(".field-error")) == ["Enter a number of minutes, up to two weeks."]
}

test "a second press of Start or Restart keeps the time limit, and asks for a number" {
  play(() => {
    hunt = new_hunt()
    _ = hunt.add_item(leaf)
    tab = hunt.host.open_tab("/hunts/{hunt.id}/host")
    expect tab.attribute(minutes_field, "placeholder") == "No limit"
    tab.type(minutes_field, "30")
    tab.click("Start the hunt")
    wait(1s)
    tab.click("Set the time left")
    expect seconds_left(hunt) == 30 * 60 - 1 and is_asked_for_a_number(tab)
    tab.press_in(minutes_field, "enter")
    expect seconds_left(hunt) == 30 * 60 - 1 and is_asked_for_a_number(tab)
    expect tab.attribute(minutes_field, "placeholder") is none

    tab.type(minutes_field, "10")
    tab.click("Set the time left")
    expect seconds_left(hunt) == 10 * 60

    wait(11m)
    expect tab.attribute(minutes_field, "placeholder") == "No limit"
    tab.type(minutes_field, "5")
    tab.press("enter")
    wait(1s)
    tab.press("enter")
    expect hunt.overview().stage is :hunting and seconds_left(hunt) == 5 * 60 - 1
  })
}
