// The rules that every change to the saved data keeps. Their subjects are those of NOTES.md, in its
// order. rules.stet, find_rules.stet and invariants.stet say what each one means.
part of state

pub State is saved_state.Stored {
  keeps_members = true
  keeps_jobs = true
  staff_role = Role.staff.rank()  // The lowest rank for an export that takes `Staff`.

  // This runs after every change, whichever mutation, job or sign-up made it. If a rule is broken,
  // nothing is saved. Each `proved require` has `stet prove` show that no mutation breaks that
  // rule.
  fn rules(before: State, after: State, edit tx: saved_state.Tx) {
    // A new table won't compile until it's listed here, as a reminder to give it rules.
    State {
      names: _,
      hunts: _,
      participants: _,
      teams: _,
      dealings: _,
      items: _,
      item_orders: _,
      finds: _,
      outcomes: _,
      additions: _,
    } = after

    keep_rules_of_hunts(before, after, edit tx)
    keep_rules_of_lists(before, after, edit tx)
    keep_rules_of_people_and_teams(before, after, edit tx)
    keep_rules_of_finds(before, after, edit tx)
    keep_rules_of_judging(before, after, edit tx)
    keep_rules_of_histories(before, after, edit tx)
    keep_rules_of_accounts(before, after, edit tx)

    // No mutation leans on the guards below to keep the rows valid.
    if not tx.skips_proof {
      proved require if invariants.is_valid(before) { invariants.is_valid(after) }
    }
  }

  // This runs after every change too, and a new release runs it on all the rows that it starts
  // with.
  fn invariants(before: State, after: State, edit checks: saved_state.Checks) {
    filing = checks.keeps_rule(
      "a private row belongs to its hunt, and a find is saved under its own item and number",
      invariants.rows_match_keys(before, after),
    )
    proved require filing

    items = checks.keeps_rule("a find's item exists", invariants.finds_have_items(before, after))
    proved require items

    checks.guard_rule("the list has each item once", invariants.lists_match_items(before, after))

    leavers = checks.keeps_rule(
      "someone who has gone isn't a judge, and has no team if they were removed",
      invariants.leavers_keep_no_part(before, after),
    )
    proved require leavers

    players = checks.keeps_rule(
      "everyone's team is in their hunt",
      invariants.people_have_real_teams(before, after),
    )
    proved require players

    // At a start, `before` is empty. It takes this walk to prove that the rows are valid then.
    starts_valid = before.hunts.size() > 0 or invariants.all_rows_are_valid(after)
    checks.guard_rule("the saved rows are valid", starts_valid)
    proved require if invariants.is_valid(before) and checks.have_passed() and starts_valid {
      invariants.is_valid(after)
    }
  }
}

fn keep_rules_of_hunts(before: State, after: State, edit tx: saved_state.Tx) {
  host = tx.keeps_rule("only its host changes a hunt", rules.host_changes_hunt(before, after, tx))
  proved require host

  started =
    tx.keeps_rule("a hunt that has started stays started", rules.start_is_kept(before, after))
  proved require started

  declaring = tx.keeps_rule(
    "results aren't declared while a find is waiting",
    rules.nothing_waits_when_final(before, after),
  )
  proved require declaring

  final = tx.keeps_rule("final results don't change", rules.results_are_kept(before, after))
  proved require final
}

fn keep_rules_of_lists(before: State, after: State, edit tx: saved_state.Tx) {
  list = tx.keeps_rule("only the host changes the list", rules.host_changes_list(before, after, tx))
  proved require list

  rescoring = tx.keeps_rule(
    "an item that has finds keeps its unit, direction and points",
    rules.claimed_items_are_kept(before, after),
  )
  proved require rescoring

  dropping = tx.keeps_rule(
    "an item that has finds stays on the list",
    rules.claimed_items_stay_listed(before, after),
  )
  proved require dropping

  apart = tx.keeps_rule(
    "a change to one hunt or its list touches no other hunt",
    rules.lists_are_kept_apart(before, after),
  )
  proved require apart
}

fn keep_rules_of_people_and_teams(before: State, after: State, edit tx: saved_state.Tx) {
  people = tx.keeps_rule(
    "only the host appoints judges and manages people",
    rules.host_manages_people(before, after, tx),
  )
  proved require people

  joining = tx.keeps_rule(
    "nobody is put in a hunt by someone else",
    rules.people_join_by_themselves(before, after, tx),
  )
  proved require joining

  admitting = tx.keeps_rule(
    "after the start, only the host puts anyone on an existing team",
    rules.host_admits_to_teams(before, after, tx),
  )
  proved require admitting

  teams = tx.keeps_rule(
    "only its players and the host change a team, and one with finds stays",
    rules.teams_are_kept(before, after, tx),
  )
  proved require teams
}

// NOTES.md calls these claims.
fn keep_rules_of_finds(before: State, after: State, edit tx: saved_state.Tx) {
  entering = tx.keeps_rule(
    "a find is entered in one's own name, for one's own team, while the hunt is on",
    find_rules.entered_fairly(before, after, tx),
  )
  proved require entering

  altering = tx.keeps_rule(
    "a find is never altered, removed or numbered out of turn",
    find_rules.never_altered(before, after),
  )
  proved require altering

  withdrawing = tx.keeps_rule(
    "only its own team withdraws a waiting find, and that's for good",
    find_rules.withdrawn_by_own_team(before, after, tx),
  )
  proved require withdrawing

  signing = tx.keeps_rule(
    "a withdrawal names the person who made it, and that never changes",
    find_rules.withdrawals_are_signed(before, after, tx),
  )
  proved require signing
}

const one_side: Literal = "nobody both plays for a team and rules on its finds"

fn keep_rules_of_judging(before: State, after: State, edit tx: saved_state.Tx) {
  judging = tx.keeps_rule(
    "only a judge rules on a find, and never on their own team's",
    find_rules.judged_fairly(before, after, tx),
  )
  proved require judging

  // This rule has three parts, which are easier to prove apart.
  recording = tx.keeps_rule(one_side, find_rules.rulings_are_recorded(before, after, tx))
  proved require recording
  switching = tx.keeps_rule(one_side, find_rules.moves_keep_sides(before, after))
  proved require switching
  forgetting = tx.keeps_rule(one_side, after.dealings.all_old_rows(before.dealings, _ => false))
  proved require forgetting

  verdicts = tx.keeps_rule(
    "a ruling accepts, rejects, strikes, reinstates or measures a find, and nothing else",
    find_rules.verdicts_suit(before, after),
  )
  proved require verdicts

  measuring = tx.keeps_rule(
    "the figure that counts only changes when a judge measures the find",
    find_rules.only_measuring_changes_figure(before, after),
  )
  proved require measuring
}

const full_history: Literal = "a find's history has each of its rulings, and no others"

// A find's history and the hunt's news are both read from `outcomes`.
fn keep_rules_of_histories(before: State, after: State, edit tx: saved_state.Tx) {
  rewriting = tx.keeps_rule(
    "no ruling in a history or the news is ever altered or removed",
    after.outcomes.all_old_rows(before.outcomes, _ => false),
  )
  proved require rewriting

  logging = tx.keeps_rule(full_history, find_rules.rulings_are_in_history(before, after, tx))
  proved require logging
  forging = tx.keeps_rule(full_history, find_rules.history_has_only_rulings(before, after))
  proved require forging
}

fn keep_rules_of_accounts(before: State, after: State, edit tx: saved_state.Tx) {
  naming =
    tx.keeps_rule("only staff can set someone else's name", rules.names_are_own(before, after, tx))
  proved require naming

  growing = tx.keeps_rule(
    "an account only adds so much in a day",
    rules.additions_are_limited(before, after, tx),
  )
  proved require growing
}
