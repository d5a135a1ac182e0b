// The questions that come before a withdrawal, a judge's move, a removal and removing a time limit.
// open_dialogs.tests has what happens if their rows go.
import test_tabs { css }
import server/scenarios { wait }
import ./main { play }
import ./roster
import ./scenes { new_game }

with scenarios, test_tabs

// `words` are its heading, its warning and the button that agrees.
data Question { screen: Text, presses: List<Text>, label: Text, words: List<Text> }

const questions: List<Question> = [
  Question {
    screen: "claims",
    presses: ["Withdraw #1"],
    label: "Withdraw this claim",
    words: [
      "Withdraw claim #1?",
      "If you enter it again, it will count as a later claim.",
      "Withdraw it",
    ],
  },
  Question {
    screen: "teams",
    presses: ["Manage jo", "Move to Foxes"],
    label: "Move this judge",
    words: [
      "Move jo to Foxes?",
      "They're a judge, and the hunt has started, so they can then never rule on its claims.",
      "Move them",
    ],
  },
  Question {
    screen: "teams",
    presses: ["Manage bo", "Remove from the hunt"],
    label: "Remove this person",
    words: [
      "Remove bo?",
      "Their claims stay. They can't come back unless you let them.",
      "Remove them",
    ],
  },
  Question {
    screen: "host",
    presses: ["Remove the time limit"],
    label: "Remove the limit",
    words: [
      "Remove the time limit?",
      "The countdown will go, and teams can enter claims until you stop the hunt.",
      "Remove it",
    ],
  },
]

test "each question has its words, and Enter or Escape closes it and changes nothing" {
  question = questions[each(0..4)]
  play(() => {
    game = new_game()
    (hunt, _) = (copy game.hunt, game.hunt.add_judge("jo"))
    hunt.start(minutes: 30)
    find = game.enter(game.fox, game.leaf, 30)
    (everyone, timing) = (hunt.host.send(Server.roster.list(hunt.id)), hunt.overview().timing)
    asker = if question.screen == "claims" { game.fox } else { hunt.host }
    tab = asker.open_tab("/hunts/{hunt.id}/{question.screen}")
    for key in ["enter", "escape"] {
      for press in question.presses { tab.click(press) }
      expect tab.name_of(css("dialog[open]")) == question.label
      expect tab.texts(css("dialog :is(h2, p, button)")) == question.words + ["Cancel"]
      tab.press(key)
      wait(3s)
      expect tab.count(css("dialog[open]")) == 0 and game.shown(find).state == find
      expect hunt.host.send(Server.roster.list(hunt.id)) == everyone
      expect hunt.overview().timing == timing
    }
  })
}
