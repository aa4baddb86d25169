// The rules that every change has to keep, whichever command makes it.
part of state

pub State is saved_state.Stored {
  // This runs after every change, and nothing is saved if a rule is broken.
  fn rules(before: State, after: State, edit tx: saved_state.Tx) {
    kept_versions =
      tx.keeps_rule("a version never skips, goes back or is reused", versions_step(before, after))
    proved require kept_versions

    kept_logged = tx.keeps_rule(
      "each new version's look is in the session log",
      looks_are_logged(before, after),
    )
    proved require kept_logged

    kept_log =
      tx.keeps_rule("nothing in the session log is changed or removed", log_is_fixed(before, after))
    proved require kept_log

    kept_groups =
      tx.keeps_rule("a shot is only put in a group that exists", groups_exist(before, after))
    proved require kept_groups

    kept_balances =
      tx.keeps_rule("only a BALANCE or a RENAME changes a balance", balances_stay(before, after))
    proved require kept_balances

    kept_revisions =
      tx.keeps_rule("each edit of a group raises its revision", revisions_rise(before, after))
    proved require kept_revisions

    kept_moves = tx.keeps_rule(
      "a shot that joins or leaves raises the revision",
      moves_are_news(before, after),
    )
    proved require kept_moves

    kept_leavers =
      tx.keeps_rule("a shot that leaves a group is remembered", leavers_are_known(before, after))
    proved require kept_leavers

    // These two are about every row, so they're proved, but not checked as the server runs.
    if not tx.skips_proof {
      proved require keeps_shown_values(before, after)
      proved require if before.has_every_shots_group() { after.has_every_shots_group() }
    }
  }
}

// ## Versions and the session log

// A group starts at version 0 and is never removed, and its look only changes as its version rises.
fn versions_step(before: State, after: State) -> Bool {
  after.groups.all_changes(before.groups, (_, was, now) => match (was, now) {
    (none, some(group)) => group.version == 0
    (some(old_group), some(group)) => group.version == old_group.version + 1
      or (group.version == old_group.version and group.look == old_group.look)
    (_, none) => false
  })
}

fn looks_are_logged(before: State, after: State) -> Bool {
  after.groups.all_changes(before.groups, (name, was, now) => match (was, now) {
    (some(old_group), some(group)) if group.version != old_group.version =>
      after.session_log.get((name, group.version))?.look == group.look
    else => true
  })
}

fn log_is_fixed(before: State, after: State) -> Bool {
  after.session_log.all_old_rows(before.session_log, _ => false)
}

// ## Every shot's group exists

// The other way to break this is to remove a group, which `versions_step` rules out.
fn groups_exist(before: State, after: State) -> Bool {
  after.shots.all_new_values(before.shots, shot => shot.group, name => after.groups.has(name))
}

// Reads rely on this. It's true of a new State, and `rules` shows that every change keeps it true.
spec fn State.has_every_shots_group(self) -> Bool {
  every name: Name {
    if @shots.row(name) is some(shot) { @groups.row(shot.group) is not none }
  }
}

pub proof fn new_state_has_every_shots_group() { claim State {}.has_every_shots_group() }

// ## Balances and departures
// With `versions_step`, these make a shot, a group and a version always mean the same values.
// departures.stet explains how.

fn leavers_are_known(before: State, after: State) -> Bool {
  after.shots.all_changes(before.shots, (name, was, _) => {
    was is not some(shot) or after.may_have_shown(shot.group, name)
  })
}

fn balances_stay(before: State, after: State) -> Bool {
  after.balances.all_changes(before.balances, ((group, shot), _, now) => {
    now is not none
      and after.shots.get(shot)?.group == group
      and (is_balance_step(before, after, group) or is_rename_to(before, after, group, shot))
  })
}

// Whether a change gives the group its next version, and leaves its look alone.
fn is_balance_step(before: State, after: State, group: Name) -> Bool {
  before.groups.get(group) is some(was)
    and after.groups.get(group) is some(now)
    and now.version == was.version + 1
    and now.look == was.look
}

// ## Updates
// A subscriber is only sent a group whose revision has moved, so these keep it up to date.

fn revisions_rise(before: State, after: State) -> Bool {
  after.groups.all_changes(before.groups, (name, _, _) => is_news(before, after, name))
}

fn moves_are_news(before: State, after: State) -> Bool {
  after.shots.all_changes(before.shots, (_, was, now) => {
    is_news(before, after, was?.group) and is_news(before, after, now?.group)
  })
}

// Whether a change will reach the group's subscribers. A group that didn't exist has none.
fn is_news(before: State, after: State, group: Name?) -> Bool {
  name = group else return true
  was = before.groups.get(name) else return true
  after.groups.get(name) is some(now) and now.revision() > was.revision()
}
