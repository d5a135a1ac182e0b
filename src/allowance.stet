// Keeps one account from filling the server.
import calls
import time
import server/backend { User }
import ./state { Additions, State, max_additions_in_a_day }

// Each mutation that adds a row calls this.
pub fn spend(edit db: State, user: User, now: Moment, things: Int = 1) {
  day = time.date(now)
  count = match db.additions.get(user.id) {
    some(latest) if latest.day == day => latest.count
    else => 0
  }

  if count >= max_additions_in_a_day {
    fail calls.invalid("You've added as much as one account can in a day. Try again tomorrow.")
  }

  room = max_additions_in_a_day - count
  if things > room {
    fail calls.invalid(
      "That would add {things} things, and you have room for {room} more of what one account can "
        + "add in a day."
    )
  }

  db.additions.put(user.id, Additions { day, count: count + things })
}
