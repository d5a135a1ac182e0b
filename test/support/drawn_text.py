"""Checks that what people type leaves the words and figures around it in order."""
import sys

import chromium
import server


class Hunt:
    """A hunt that's on. Its host judges, and each of two players has a team."""

    def __init__(self, log, name="Park", people=("Hana", "Ann", "Bo"), teams=("Foxes", "Frogs")):
        self.host, self.fox, self.frog = (server.new_account(person, log) for person in people)
        self.id = self.host.call("hunts/create", name=name)
        self.path = f"/hunts/{self.id}"
        self.code = self.call(self.host, "hunts/overview")["code"]
        for player, team, mascot in zip([self.fox, self.frog], teams, ["fox", "frog"]):
            player.call("invitations/accept", code=self.code)
            self.call(player, "teams/create", team={"name": team, "mascot": mascot})
        self.leaf = self.add_item(name="Longest leaf", unit="cm")
        self.set_clock("open")

    def call(self, client, export, **arguments):
        return client.call(export, hunt_id=self.id, **arguments)

    def set_clock(self, action):
        self.call(self.host, f"stages/{action}", seen=self.call(self.host, "hunts/overview")["timing"])

    def add_item(self, **details):
        self.call(self.host, "items/add", details=details)
        return self.call(self.host, "items/list")[-1]

    def enter(self, player, item, figure, description="A find"):
        return self.call(player, "finds/enter", item=item, description=description, figure=figure)

    def rule(self, find, verdict, reason=""):
        self.call(self.host, "judging/rule", seen=find, verdict=verdict, reason=reason)


def expect_drawn(tab, selector, line):
    drawn = [left_to_right for _, left_to_right in tab.lines(selector)]
    assert line.replace(" ", "") in drawn, (line, drawn)


def check_hebrew_and_arabic_items(tab, log):
    hunt, cold, longest = Hunt(log), "המקום הקר", "أطول ورقة"
    hunt.rule(hunt.enter(hunt.fox, hunt.add_item(name=cold, unit="°C", direction="low"), -5), "accept")
    hunt.rule(hunt.enter(hunt.fox, hunt.add_item(name=longest, unit="cm"), 34), "accept")
    for button in ["Strike", "Measure"]:
        tab.visit(hunt.host, hunt.path + "/judge")
        expect_drawn(tab, ".ruled", f"#1 {cold[::-1]}: −5 °C from Foxes")
        expect_drawn(tab, ".ruled", f"#2 {longest[::-1]}: 34 cm from Foxes")
        tab.click(f"[aria-label='{button} #1']")
        expect_drawn(tab, "dialog[open]", f"{cold[::-1]}: −5 °C from Foxes")


with server.running(sys.argv[1]) as log, chromium.open_tab() as tab:
    check_hebrew_and_arabic_items(tab, log)
