// The buttons with which a judge rules on a claim, or its team withdraws it.
import calls
import icons { Icon }
import widgets/dialog { Dialog }
import widgets/toasts
import ../../share/terms { Verdict }
import ../../src/finds
import ../../src/judging { Reason }
import ../../src/shown_finds { ShownFind }
import ./layout { Field }

pub view FindButtons(hunt_id: Text, find: ShownFind) {
  live decision = calls.deciding_on(find.state)
  var explaining: Verdict? = none

  fn rule(verdict: Verdict, reason: Reason) {
    await Server.judging.rule(hunt_id, @decision.seen, verdict, reason)
    toasts.show("Claim #{find.number} is {verdict.status.name}.")
    @explaining = none
  }

  // A team is owed a reason for bad news.
  fn choose(verdict: Verdict) {
    if verdict.status is :accepted { await rule(verdict, "") } else { @explaining = verdict }
  }

  fn withdraw() {
    detail = "If you enter it again, it will count as a later claim."
    if await dialog.confirm(
      "Withdraw claim #{find.number}?",
      detail: detail,
      accept: "Withdraw it",
    ) {
      await Server.finds.withdraw(hunt_id, @decision.seen)
    }
  }

  <div class="row find-buttons">
    for verdict in find.verdicts key verdict {
      <button
        class.primary={verdict is :accept}
        aria-label="{verdict.label} #{find.number}"
        on.click={await choose(verdict)}
      >
        if verdict is :accept { <Icon name={icons.check}/> }
        {verdict.label}
      </button>
    }
    if find.may_withdraw {
      <button aria-label="Withdraw #{find.number}" on.click={await withdraw()}>"Withdraw"</button>
    }
  </div>
  if @explaining is some(verdict) {
    <ReasonDialog
      find={find}
      verdict={verdict}
      on.give={await rule(verdict, value)}
      on.close={@explaining = none}
    />
  }
}

view ReasonDialog(find: ShownFind, verdict: Verdict, on.give: Reason, on.close) {
  fn give(reason: Reason) { await on.give(reason) }

  <Dialog aria-label="{verdict.label} this claim" on.close={on.close()}>
    <form on.submit={await give(form)}>
      <hgroup>
        <h2>"{verdict.label} claim #{find.number}?"</h2>
        <p>"{find.item}: {find.measurement} from {find.team.name}"</p>
      </hgroup>
      if verdict is :strike {
        <p>"It will stop counting. If it holds the item, that goes to the next best."</p>
      }
      <Field label="Reason" name="reason" placeholder="Optional. Everyone can read it." autofocus/>
      <footer>
        <button class="danger">"{verdict.label} it"</button>
        <button type="button" on.click={on.close()}>"Cancel"</button>
      </footer>
    </form>
  </Dialog>
}
