import server/backend { fake_user }

test "each account has 10,000 additions, and gets them afresh at midnight" {
  var db = State {}
  (ann, midnight) = (fake_user("ann"), Moment.epoch() + 24h)
  for _ in 0..10_000 { spend(edit db, ann, midnight - 24h) }
  expect spend(edit db, ann, midnight - 1ms) fails e and e.message.contains("in a day")
  spend(edit db, fake_user("bo"), midnight - 1ms)
  for _ in 0..10_000 { spend(edit db, ann, midnight) }
}

test "several things are counted together, or not at all" {
  var db = State {}
  (ann, now) = (fake_user("ann"), Moment.epoch())
  spend(edit db, ann, now, things: 9_998)
  expect spend(edit db, ann, now, things: 3) fails e and e.message.contains("room for 2 more")
  spend(edit db, ann, now, things: 2)
  expect spend(edit db, ann, now) fails e and e.message.contains("in a day")
}
