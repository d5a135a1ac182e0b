// The host's buttons that start a hunt, stop it and declare its results.
import calls { Seen }
import icons { Icon }
import json
import widgets/dialog
import ../../share/terms { Stage }
import ../../src/hunts { Overview }
import ../../src/stages { Minutes, Timing }
import ./ask_first { AskFirst }
import ./layout { Field }

table advice(stage: Stage) -> Str {
  :planning => "Nobody else can see the list until you start."
  :hunting  => "Teams can enter claims until time's up. The judging can go on after that."
  :judging  => "No more claims can be entered. Once they've all been judged, declare the results."
  :finished => "The results are final. If a ruling was wrong, you can reopen the judging."
}

// An empty field gets the same message as a bad number. A `where` can't take that from a constant,
// so this reads it from Minutes as the page is built.
const minutes_wanted: Text = message_of_minutes()

fn message_of_minutes() -> Text {
  _ = json.decode<Minutes>("0") catch error { return error.reason }
  panic("a limit is at least a minute")
}

pub view StageControls(hunt: Overview) {
  live decision = calls.deciding_on(hunt.timing)
  var limit_to_remove: Timing? = none

  // The server would take an empty field for a restart, if time had only just run out.
  fn set_clock(minutes: Minutes?) {
    if minutes is none and hunt.stage is :hunting {
      fail calls.invalid(minutes_wanted, field: "minutes")
    }

    await Server.stages.open(hunt.id, @decision.seen, minutes)
  }

  fn stop() {
    detail = "Teams won't be able to enter any more claims."
    if await dialog.confirm("Stop the hunt?", detail: detail, accept: "Stop it") {
      await Server.stages.close(hunt.id, @decision.seen)
    }
  }

  <div class="card stack">
    <hgroup>
      <h2>"The clock"</h2>
      <p>{advice(hunt.stage)}</p>
    </hgroup>
    <div class="row bottoms">
      if hunt.stage is not :finished {
        <form
          class="row bottoms"
          on.submit={
            await set_clock(form)
            form.reset()
          }
        >
          <Field
            label="Minutes from now"
            name="minutes"
            inputmode="numeric"
            placeholder={if hunt.stage is not :hunting { "No limit" }}
            size="10"
          />
          match hunt.stage {
            :planning => <button class="primary"><Icon name={icons.play}/>"Start the hunt"</button>
            :hunting => <button>"Set the time left"</button>
            else => <button>"Restart the hunt"</button>
          }
        </form>
      }
      if hunt.stage is :hunting {
        if hunt.timing.ends_at is not none {
          <button on.click={@limit_to_remove = hunt.timing}>"Remove the time limit"</button>
        }
        <button class="end" on.click={await stop()}>
          <Icon name={icons.square}/>"Stop the hunt"
        </button>
      } else if hunt.stage is :judging {
        <button class="primary end" on.click={await Server.stages.finish(hunt.id, @decision.seen)}>
          <Icon name={icons.trophy}/>"Declare the results"
        </button>
      } else if hunt.stage is :finished {
        <button on.click={await Server.stages.close(hunt.id, @decision.seen)}>
          "Reopen the judging"
        </button>
      }
    </div>
  </div>

  // It stays if time runs out or the clock is changed, so that the server can say why it's too
  // late.
  if @limit_to_remove is some(timing) {
    <AskFirst
      label="Remove the limit"
      accept="Remove it"
      on.accept={
        // allow(unchecked-edit): `timing` was copied at the press, so no refresh changes it.
        await Server.stages.remove_limit(hunt.id, Seen.of(timing))
      }
      on.close={@limit_to_remove = none}
    >
      <h2>"Remove the time limit?"</h2>
      <p>"The countdown will go, and teams can enter claims until you stop the hunt."</p>
    </AskFirst>
  }
}
