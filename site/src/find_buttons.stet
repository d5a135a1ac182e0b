// The buttons with which a judge rules on a claim, or its team withdraws it.
import calls { Seen }
import icons { Icon }
import widgets/dialog { Dialog }
import widgets/toasts
import ../../share/direction { isolated }
import ../../share/terms { Verdict }
import ../../src/finds
import ../../src/judging { Reason }
import ../../src/shown_finds { FindState, ShownFind }
import ./ask_first { AskFirst }
import ./layout { Field }
import ./measure_dialog { MeasureDialog }
import ./wording

// A decision that's waiting in a dialog. `find` is as it was when the button was pressed.
pub type PendingDecision =
  | ruling(find: ShownFind, verdict: Verdict)
  | measurement(find: ShownFind)
  | withdrawal(find: ShownFind)

// Other people's changes can take these buttons' row away, along with any dialog that it has drawn
// or asked for. So the screen keeps `pending`, and draws a DecisionDialog for it.
pub view FindButtons(hunt_id: Text, find: ShownFind, edit pending: PendingDecision?) {
  live decision = calls.deciding_on(find.state)

  // A team is owed a reason for bad news.
  fn choose(verdict: Verdict) {
    if verdict.status is :accepted {
      await rule(hunt_id, @decision.seen, verdict, "")
    } else {
      @pending = :ruling(find, verdict)
    }
  }

  <div class="row find-buttons">
    for verdict in find.verdicts key verdict {
      <button
        class.primary={verdict is :accept}
        aria-label="{verdict.label} #{find.number}"
        on.click={await choose(verdict)}
      >
        if verdict is :accept { <Icon name={icons.check}/> }
        {verdict.label}
      </button>
    }
    if find.may_measure {
      <button aria-label="Measure #{find.number}" on.click={@pending = :measurement(find)}>
        "Measure"
      </button>
    }
    if find.may_withdraw {
      <button aria-label="Withdraw #{find.number}" on.click={@pending = :withdrawal(find)}>
        "Withdraw"
      </button>
    }
  </div>
}

fn rule(hunt_id: Text, seen: Seen<FindState>, verdict: Verdict, reason: Reason) {
  await Server.judging.rule(hunt_id, seen, verdict, reason)
  toasts.show("Claim #{seen.value.number} is {verdict.status.name}.")
}

pub view DecisionDialog(hunt_id: Text, edit pending: PendingDecision?) {
  decision = @pending else return

  match decision {
    :ruling(find, verdict) => <ReasonDialog
      hunt_id={hunt_id}
      find={find}
      verdict={verdict}
      on.close={@pending = none}
    />
    :measurement(find) => <MeasureDialog hunt_id={hunt_id} find={find} on.close={@pending = none}/>
    :withdrawal(find) => <AskFirst
      label="Withdraw this claim"
      accept="Withdraw it"
      tone="primary"
      on.accept={
        // allow(unchecked-edit): `find` was copied at the press, so no refresh changes it.
        await Server.finds.withdraw(hunt_id, Seen.of(find.state))
      }
      on.close={@pending = none}
    >
      <h2>"Withdraw claim #{find.number}?"</h2>
      <p>"If you enter it again, it will count as a later claim."</p>
    </AskFirst>
  }
}

view ReasonDialog(hunt_id: Text, find: ShownFind, verdict: Verdict, on.close) {
  fn give(reason: Reason) {
    // allow(unchecked-edit): `find` was copied at the press, so no refresh changes it.
    await rule(hunt_id, Seen.of(find.state), verdict, reason)
    on.close()
  }

  <Dialog aria-label="{verdict.label} this claim" on.close={on.close()}>
    <form on.submit={await give(form)}>
      <hgroup>
        <h2>"{verdict.label} claim #{find.number}?"</h2>
        <p>"{isolated(find.item)}: {wording.figures_from_team(find)}"</p>
      </hgroup>
      if verdict is :strike {
        <p>"It will stop counting. If it holds the item, that goes to the next best."</p>
      }
      <Field label="Reason" name="reason" placeholder="Optional. Everyone can read it." autofocus/>
      <footer>
        <button class="danger">"{verdict.label} it"</button>
        <button type="button" on.click={on.close()}>"Cancel"</button>
      </footer>
    </form>
  </Dialog>
}
