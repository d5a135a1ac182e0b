import ../share/terms { Status }

// The finds are numbered in the order that they're given.
fn contest_of(direction: Direction, entries: [(Text, Figure, Status)]) -> Contest {
  var finds = List<Find>()
  for i, (team_id, figure, status) in entries {
    finds.push(Find {
      number: i + 1,
      item_id: "leaf",
      team_id,
      author_id: "ann",
      description: "A leaf",
      figure,
      entered: Moment.epoch(),
      status,
    })
  }

  Contest { item_id: "leaf", item: ItemDetails { name: "Leaf", direction, points: 7 }, finds }
}

test "the highest or the lowest accepted find holds an item" {
  entries: List<(Text, Figure, Status)> = [
    ("a", 5, :accepted),
    ("b", 9.5, :accepted),
    ("c", -2, :accepted),
    ("d", 99, each(:waiting, :rejected, :struck, :withdrawn)),
  ]
  expect contest_of(:high, entries).holder()?.team_id == "b"
  expect contest_of(:low, entries).holder()?.team_id == "c"
  expect contest_of(:high, entries[3..]).holder() is none and contest_of(:low, []).holder() is none
}

test "a tie goes to the earlier find, in whatever order they're listed" {
  var contest = contest_of(each(:high, :low), [("a", 5, :accepted), ("b", 5.000, :accepted)])
  expect contest.holder()?.team_id == "a"
  contest.finds.reverse()
  expect contest.holder()?.team_id == "a"
}

test "a judge's figure counts in place of the team's, and a tie still goes to the earlier find" {
  var contest =
    contest_of(:high, [("a", 34, :accepted), ("b", 33, :accepted), ("c", 33.5, :waiting)])
  expect contest.challengers() == []
  contest.finds[0].measured = 31
  expect contest.holder()?.team_id == "b"
  expect contest.challengers().map(find => copy find.team_id) == ["c"]
  expect contest.best_first(contest.finds).map(find => copy find.team_id) == ["c", "b", "a"]
  contest.finds[0].measured = 33
  expect contest.holder()?.team_id == "a"
}

test "a rival challenges with a better find or an earlier tie, and the holder's team never does" {
  contest = contest_of(:high, [
    ("early tie", 5, :waiting), ("a", 5, :accepted), ("late tie", 5, :waiting), ("a", 9, :waiting),
    ("better", 5.001, :waiting), ("worse", 4, :waiting), ("gone", 9, :withdrawn),
  ])
  expect contest.challengers().map(find => copy find.team_id) == ["early tie", "better"]
}

test "a team scores an item once, however many of its finds are accepted" {
  contests = [
    contest_of(:high, [("a", 5, :accepted), ("a", 6, :accepted), ("b", 4, :accepted)]),
    contest_of(:low, [("a", 5, :accepted), ("b", 4, :waiting)]),
  ]
  expect total(contests, "a") == 14 and total(contests, "b") == 0
}
