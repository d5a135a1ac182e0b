// Shows a hunt's stage, and the time that's left.
import icons { Icon }
import ../../src/hunts { Overview }

pub view StageBadge(hunt: Overview) {
  <span class="badge stage {hunt.stage.tone}">{hunt.stage.label}</span>
}

// This goes by the device's clock. The server's decides whether a claim is in time.
pub view Countdown(ends_at: Moment) {
  var now = Clock.now()

  task tick {
    loop {
      await sleep(1s)
      @now = Clock.now()
    }
  }

  <span class="countdown" class.danger={ends_at - @now < 1m} role="timer" aria-label="Time left">
    <Icon name={icons.timer}/>
    <time>{time_left(ends_at - @now)}</time>
  </span>
}

fn time_left(left: Duration) -> Text {
  total = max(0, left.ms()).ceil_div(1_000)
  (hours, minutes, seconds) = (total / 3_600, total / 60 % 60, total % 60)
  match hours {
    0 => "{minutes}:{seconds.zero_pad(2)}"
    1..=23 => "{hours}:{minutes.zero_pad(2)}:{seconds.zero_pad(2)}"
    else => "{hours / 24}d {hours % 24}h"
  }
}

expect time_left(-5s) == "0:00" and time_left(200ms) == "0:01"
expect time_left(125s) == "2:05" and time_left(61m) == "1:01:00" and time_left(50h) == "2d 2h"
