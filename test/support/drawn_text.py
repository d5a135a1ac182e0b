"""Checks that what people type leaves the words and figures around it in order, and that a figure
stays on one line with its unit."""
import re
import sys

import chromium
import server


class Hunt:
    """A hunt whose host judges, and in which each of two players has a team."""

    def __init__(self, log, name="Park", people=("Hana", "Ann", "Bo"), teams=("Foxes", "Frogs")):
        self.host, self.fox, self.frog = (server.new_account(person, log) for person in people)
        self.id = self.host.call("hunts/create", name=name)
        self.path = f"/hunts/{self.id}"
        self.code = self.call(self.host, "hunts/overview")["code"]
        for player, team, mascot in zip([self.fox, self.frog], teams, ["fox", "frog"]):
            player.call("invitations/accept", code=self.code)
            self.call(player, "teams/create", team={"name": team, "mascot": mascot})
        self.leaf = self.add_item(name="Longest leaf", unit="cm")

    def call(self, client, export, **arguments):
        return client.call(export, hunt_id=self.id, **arguments)

    def set_clock(self, action):
        self.call(self.host, f"stages/{action}", seen=self.call(self.host, "hunts/overview")["timing"])

    def add_item(self, **details):
        self.call(self.host, "items/add", details=details)
        return self.call(self.host, "items/list")[-1]

    def enter(self, player, item, figure, description="A find"):
        return self.call(player, "finds/enter", item=item, description=description, figure=figure)

    def rule(self, find, verdict, reason=""):
        self.call(self.host, "judging/rule", seen=find, verdict=verdict, reason=reason)


def expect_drawn(tab, selector, line):
    drawn = [left_to_right for _, left_to_right in tab.lines(selector)]
    assert line.replace(" ", "") in drawn, (line, drawn)


def check_hebrew_and_arabic_items(tab, log):
    hunt, cold, longest = Hunt(log), "המקום הקר", "أطول ورقة"
    hunt.set_clock("open")
    hunt.rule(hunt.enter(hunt.fox, hunt.add_item(name=cold, unit="°C", direction="low"), -5), "accept")
    hunt.rule(hunt.enter(hunt.fox, hunt.add_item(name=longest, unit="cm"), 34), "accept")
    for button in ["Strike", "Measure"]:
        tab.visit(hunt.host, hunt.path + "/judge")
        expect_drawn(tab, ".ruled", f"#1 {cold[::-1]}: −5 °C from Foxes")
        expect_drawn(tab, ".ruled", f"#2 {longest[::-1]}: 34 cm from Foxes")
        tab.click(f"[aria-label='{button} #1']")
        expect_drawn(tab, "dialog[open]", f"{cold[::-1]}: −5 °C from Foxes")


def check_another_tabs_edit(tab, log):
    hunt = Hunt(log)
    tab.visit(hunt.host, hunt.path + "/host")
    tab.type("aside form input", "s")
    hunt.call(hunt.host, "hunts/rename", change={"was": "Park", "now": "\u202edooW"})
    tab.wait_until("document.title.includes('dooW')")
    tab.click("aside form button")
    drawn = "".join(line for _, line in tab.lines("aside form:has(.form-error)"))
    assert "Thischangedto“Wood”whileyouwereediting." in drawn, drawn


# ## Every screen

HEBREW, ARABIC, CYRILLIC = "אבגדהוזחטיכלמנס", "بتثجحخدذرزسشصضط", "бгджзилпфцчшщэю"

# Each pattern gives a text for each letter. It only repeats that letter, or else it's in Cyrillic,
# so any line that has it should be drawn just as it's written.
PATTERNS = [
    (HEBREW, "{0}{0} {0}"),
    (ARABIC, "{0}{0}{0}"),
    (HEBREW, "{0}\u2029{0}\x1c{0}\n{0}"),  # A new paragraph ends any isolation.
    (CYRILLIC, "\u200f{0}\u200fя\u061c"),
    (CYRILLIC, "\u202e{0}я"),
    (HEBREW, "{0}\u2069\u202c\u202b{0}\u2067"),
]

# The page doesn't lay these out itself.
SHOW_OTHER_TEXTS = """
  for (const text of [
    document.title,
    ...[...document.querySelectorAll("option")].map(it => it.textContent),
    ...[...document.querySelectorAll("[data-tip]")].map(it => it.dataset.tip),
  ]) document.body.appendChild(document.createElement("div")).textContent = text
"""


def each_screen(tab, log, letters, pattern):
    """Plays a hunt in which all that's typed fits the pattern, and stops at each thing to look at."""
    texts = (pattern.format(letter) for letter in letters)

    def name():  # A team's or an item's can't have the characters that turn text.
        return re.sub("[\u202a-\u202e\u2066-\u2069]", "", next(texts))

    hunt = Hunt(log, next(texts), [next(texts) for _ in range(3)], [name(), name()])
    host, fox, frog = hunt.host, hunt.fox, hunt.frog
    item = hunt.add_item(name=name(), unit=next(texts), hint=next(texts))
    other = hunt.add_item(name=name())
    description, reason = next(texts), next(texts)

    def look(client, path, *clicks):
        tab.visit(client, path)
        for selector in clicks:
            tab.click(selector)
        if clicks:
            tab.wait_for("dialog[open], :popover-open:not(.toasts)")
        return path, clicks

    yield look(fox, hunt.path)
    yield look(host, hunt.path + "/host", ".item-list li:last-child [data-tip=Remove]")
    hunt.set_clock("open")
    yield look(fox, hunt.path + "/teams")
    hunt.rule(hunt.enter(frog, item, -7, description), "accept", reason)
    hunt.call(host, "judging/measure", seen=hunt.enter(fox, item, -4, description), figure=-5, reason=reason)
    tab.wait_for(".toast")
    yield "a team's notice"

    hunt.rule(hunt.enter(fox, other, 3, description), "reject", reason)
    hunt.call(fox, "finds/withdraw", seen=hunt.enter(fox, item, -8, description))
    hunt.enter(fox, item, -9, description)
    waiting = hunt.enter(frog, item, -2, description)
    for path in ["", "/claims", "/judge", "/host", f"/items/{item['id']}"]:
        yield look(host, hunt.path + path)
    for number in [2, 4]:
        yield look(host, f"{hunt.path}/claims/{item['id']}/{number}")
    for column in ["Item", "Team"]:
        yield look(host, hunt.path + "/claims", f"button[aria-label='Filter by {column}']")
    for path in ["/", f"/join/{hunt.code}", hunt.path]:
        yield look(fox, path)

    yield look(fox, f"{hunt.path}/items/{item['id']}", ".enter")
    tab.type("[name=figure]", "3")
    yield "a claim that's typed"
    yield look(host, hunt.path + "/judge", "[aria-label='Strike #2']")
    yield look(host, hunt.path + "/judge", "[aria-label='Measure #6']")
    tab.type("[name=figure]", "3")
    yield "a measurement that's typed"
    hunt.call(host, "judging/measure", seen=waiting, figure=-6, reason=reason)
    tab.click("dialog[open] .primary")
    tab.wait_for(".form-error")
    yield "a measurement that's too late"
    yield look(host, hunt.path + "/judge", "[aria-label='Measure #5']")
    tab.type("[name=figure]", "3")
    tab.click("dialog[open] .primary")
    tab.wait_for(".toast")
    yield "a measurement's notice"

    hunt.call(frog, "roster/leave")
    own_menu = ".card:not(.team-colored) [aria-label^=Manage]"
    yield look(host, hunt.path + "/teams", "[aria-label^=Join]")
    yield look(host, hunt.path + "/teams", "[aria-label$='from the hunt']")
    yield look(host, hunt.path + "/teams", own_menu)
    yield look(host, hunt.path + "/teams", own_menu, ":popover-open [role=menuitem]:nth-child(2)")
    host_id = hunt.call(host, "roster/list")["my_id"]
    hunt.call(host, "roster/set_judge", person_id=host_id, is_judge=False)
    yield look(host, hunt.path + "/host")
    hunt.set_clock("close")
    hunt.set_clock("finish")
    yield look(fox, hunt.path)

    admin = server.Client()
    admin.call("account/sign_in", email=server.EMAIL, password=server.PASSWORD)
    yield look(admin, "/people")


def check_every_screen(tab, log):
    scrambled = {}
    for letters, pattern in PATTERNS:
        for screen in each_screen(tab, log, letters, pattern):
            tab.evaluate(SHOW_OTHER_TEXTS)
            scrambled |= {written: (drawn, screen) for written, drawn in tab.lines() if written != drawn}

    for written, (drawn, screen) in scrambled.items():
        print(f"{screen}: {written!a} is drawn as {drawn!a}")
    assert not scrambled, f"{len(scrambled)} lines are out of order."


# ## Every width

WIDTHS = [*range(320, 1300, 37), 577, 768, 769, 820, 960, 1120]


def check_figures_at_every_width(tab, log):
    hunt = Hunt(log)
    hunt.set_clock("open")
    figures, paths = [], ["", "/claims", "/judge"]
    for unit, entered, measured, waiting in [
        ("cm", 34, 33.2, 35),
        ("inches", 1234.5, 1233.5, 1235.5),
        ("centimeters", 34, 33.2, 35),
        ("fl oz", -12.5, -12.75, -11.125),
    ]:
        item = hunt.leaf if unit == "cm" else hunt.add_item(name=f"Most {unit}", unit=unit)
        find = hunt.enter(hunt.fox, item, entered)
        hunt.call(hunt.host, "judging/measure", seen=find, figure=measured, reason="")
        hunt.enter(hunt.frog, item, waiting)
        figures += [f"{it}{unit}".replace(" ", "").replace("-", "−") for it in [entered, measured, waiting]]
        paths += [f"/items/{item['id']}", f"/claims/{item['id']}/{find['number']}"]

    broken = []
    for path in paths:
        tab.visit(hunt.host, hunt.path + path)
        for width in WIDTHS:
            tab.resize(width)
            lines = [line for line, _ in tab.lines("main")]
            broken += [(path, width, it) for it in figures if "".join(lines).count(it) != "\n".join(lines).count(it)]
            if path == "/claims":  # The table has every figure, and nothing follows one on its line.
                broken += [(path, width, it) for it in figures if not any(line.endswith(it) for line in lines)]
    assert not broken, f"{len(broken)} figures are broken: {broken}"


with server.running(sys.argv[1]) as log, chromium.open_tab() as tab:
    check_hebrew_and_arabic_items(tab, log)
    check_another_tabs_edit(tab, log)
    check_every_screen(tab, log)
    check_figures_at_every_width(tab, log)
