// The example in README.md, step by step.
import test_tabs { css, open_tab }
import server/scenarios
import ./account { join_by_form }
import ./main { play }
import ./scenes { leaf_on, standings_on }

with scenarios, test_tabs

test "two people go from new accounts to a judged claim and the results" {
  play(() => {
    (hana, ann) = (open_tab("/"), open_tab("/", browser: "phone"))
    join_by_form(hana, "Hana")
    hana.type("Hunt name", "Saturday in the park")
    hana.click("Create the hunt")
    hana.click("Add Longest leaf")

    join_by_form(ann, "Ann")
    ann.type("Hunt code", hana.texts(css(".join-code"))[0])
    ann.click("Join the hunt")
    ann.click("Pick a team")
    ann.click("Start a team")
    ann.type("Team name", "Foxes")
    ann.click("Create the team")

    hana.type("Minutes from now", "30")
    hana.click("Start the hunt")
    ann.click("Board")
    ann.click("Enter a claim for Longest leaf")
    ann.type("What did you find?", "An oak leaf")
    ann.type("Measurement (cm)", "34")
    ann.click("Enter the claim")
    expect leaf_on(ann) == ["Unclaimed", "34 cm from Foxes is waiting for a judge."]

    hana.click(css("nav a[href$=judge]"))
    hana.click("Accept #1")
    expect leaf_on(ann) == ["34 cm", "Foxes"] and standings_on(ann) == ["1 | Foxes | 1 item | 10"]

    for press in [css("nav a[href$=host]"), "Stop the hunt", "Stop it", "Declare the results"] {
      hana.click(press)
    }

    hana.click("Board")
    expect hana.texts(css(".winners :is(h2, p)")) == ["Foxes", "Winners, with 10 points"]
  })
}
