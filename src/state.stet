// The saved data. A change runs on a draft, which readers see only once all of it is on disk, and
// which is discarded if the change fails.
import server/saved_state
import server/store
import ./balances { Balance, BalanceNumbers }
import ./groups { Group, Version }
import ./looks { Cdl, Look, Trim }
import ./names { Name }
import ./rejection { Rejection }

const max_groups = 10_000
pub const max_shots = 10_000
pub const max_shots_per_group = 1_000

data Shot { group: Name }
data ShotIndexes { group: store.Index<Name> }

ShotIndexes is store.Indexes<Name, Shot> {
  fn add_keys(edit self, _name: Name, shot: Shot) { @group.add(shot.group) }
}

// A balance's shots are in byte order, with none twice.
pub type LogKind = set | nudge | balance(balance: Balance, shots: List<Name>)

// An accepted trim, and the look that it left its group with.
pub data LogEntry { at: Moment, kind: LogKind, look: Look }

pub type State {
  groups: store.Table<Name, Group> = store.Table(max_rows: max_groups),
  shots: store.Table<Name, Shot, store.InMemory, ShotIndexes> = store.Table(max_rows: max_shots),
  session_log: store.Table<(Name, Version), LogEntry> = store.Table(),

  // The key is a group and a shot. A row stays when its shot is removed, in case that comes back.
  balances: store.Table<(Name, Name), Balance> = store.Table(),

  // The key is a group and a shot, and the value is the group's version when that shot last left.
  departures: store.Table<(Name, Name), Version> = store.Table(),
}

pub State is store.Tables

pub const database = saved_state.Database<State>.new()

pub fn State.new() -> State { State {} }

pub State is saved_state.Stored {
  // This runs after every change, and nothing is saved if a rule is broken.
  fn rules(before: State, after: State, edit tx: saved_state.Tx) {
    versions_step = after.groups.all_changes(before.groups, (_, was, now) => match (was, now) {
      (none, some(group)) => group.version == 0
      (some(old_group), some(group)) => group.version == old_group.version + 1
        or (group.version == old_group.version and group.look == old_group.look)
      (_, none) => false
    })

    kept_versions = tx.keeps_rule("a version never skips, goes back or is reused", versions_step)
    proved require kept_versions

    looks_are_logged = after.groups.all_changes(
      before.groups,
      (name, was, now) => match (was, now) {
        (some(old_group), some(group)) if group.version != old_group.version =>
          after.session_log.get((name, group.version))?.look == group.look
        else => true
      },
    )
    kept_logged = tx.keeps_rule("each new version's look is in the session log", looks_are_logged)
    proved require kept_logged

    log_is_fixed = after.session_log.all_old_rows(before.session_log, _ => false)
    kept_log = tx.keeps_rule("nothing in the session log is changed or removed", log_is_fixed)
    proved require kept_log

    // The first rule covers the other way to break this one, which is to remove a group.
    groups_exist =
      after.shots.all_new_values(before.shots, shot => shot.group, name => after.groups.has(name))
    kept_groups = tx.keeps_rule("a shot is only put in a group that exists", groups_exist)
    proved require kept_groups

    // With the first rule and the last, this makes a shot, a group and a version always mean the
    // same values.
    balances_stay = after.balances.all_changes(before.balances, ((group, shot), _, now) => {
      now is not none
        and after.shots.get(shot)?.group == group
        and (is_balance_step(before, after, group) or is_rename_to(before, after, group, shot))
    })

    kept_balances = tx.keeps_rule("only a BALANCE or a RENAME changes a balance", balances_stay)
    proved require kept_balances

    // A subscriber is only sent a group whose revision has moved, so these two keep it up to date.
    revisions_rise =
      after.groups.all_changes(before.groups, (name, _, _) => is_news(before, after, name))
    kept_revisions = tx.keeps_rule("each edit of a group raises its revision", revisions_rise)
    proved require kept_revisions

    moves_are_news = after.shots.all_changes(before.shots, (_, was, now) => {
      is_news(before, after, was?.group) and is_news(before, after, now?.group)
    })

    kept_moves = tx.keeps_rule("a shot that joins or leaves raises the revision", moves_are_news)
    proved require kept_moves

    leavers_are_known = after.shots.all_changes(before.shots, (name, was, _) => {
      was is not some(shot) or after.may_have_shown(shot.group, name)
    })

    kept_leavers = tx.keeps_rule("a shot that leaves a group is remembered", leavers_are_known)
    proved require kept_leavers

    if not tx.skips_proof {
      proved require keeps_shown_values(before, after)
      proved require if before.has_every_shots_group() { after.has_every_shots_group() }
    }
  }
}

// Whether a change will reach the group's subscribers. A group that didn't exist has none.
fn is_news(before: State, after: State, group: Name?) -> Bool {
  name = group else return true
  was = before.groups.get(name) else return true
  after.groups.get(name) is some(now) and now.revision() > was.revision()
}

// Whether a change gives the group its next version, and leaves its look alone.
fn is_balance_step(before: State, after: State, group: Name) -> Bool {
  before.groups.get(group) is some(was)
    and after.groups.get(group) is some(now)
    and now.version == was.version + 1
    and now.look == was.look
}

// Whether a change gives `name` the balance of a shot that leaves the group, and is free to.
fn is_rename_to(before: State, after: State, group: Name, name: Name) -> Bool {
  balance = after.balance_of(group, name)
  is_made_up = after.shots.all_changes(before.shots, (old_name, was, now) => {
    not (was?.group == group and now is none and before.balance_of(group, old_name) == balance)
  })

  not is_made_up and not before.shots.has(name) and not before.would_clash(group, name, balance)
}

// Whether each shot that may have been shown at a version that's still current is remembered, and
// has the same values. So a shot, a group and a version always mean the same values.
spec fn keeps_shown_values(before: State, after: State) -> Bool {
  every group: Name {
    every shot: Name {
      if before.may_be_known(group, shot)
          and before.groups.row(group) is some(was)
          and after.groups.row(group) is some(now)
          and now.version == was.version {
        after.may_be_known(group, shot)
          and after.saved_balance(group, shot).under(now.look)
            == before.saved_balance(group, shot).under(was.look)
      }
    }
  }
}

// Whether a client may know a name's values at its group's current version. If any shot could have
// left without a note, that goes for every name, whatever the code makes of it.
spec fn State.may_be_known(self, group: Name, shot: Name) -> Bool {
  @may_have_shown(group, shot)
    or (@groups.row(group) is some(row) and row.departures is not :all_noted)
}

// Reads rely on this. It's true of a new State, and `rules` shows that every change keeps it true.
spec fn State.has_every_shots_group(self) -> Bool {
  every name: Name {
    if @shots.row(name) is some(shot) { @groups.row(shot.group) is not none }
  }
}

pub proof fn new_state_has_every_shots_group() { claim State {}.has_every_shots_group() }

// ## Shots and groups

pub fn State.group(self, name: Name) -> Group {
  @groups.get(name) else fail Rejection.no_group(name)
}

pub fn State.count_shots(self) -> Size { @shots.size() }

// How many more shots and groups the quotas allow, together.
pub fn State.count_free_rows(self) -> Int {
  max_shots - @shots.size() + max_groups - @groups.size()
}

pub fn State.count_shots_in(self, group: Name) -> Int { @shots.count_by(it => it.group, group) }

// Puts shots in a group, which is created if it's new, and returns the group's version. It's safe
// to repeat, since a shot that's already there is left alone.
pub fn State.add_shots(edit self, group: Name, shots: [Name]) -> Version {
  // The named shots are now in the group, and no shot has been moved, lost or made up.
  claim if succeeds {
    every name in shots { @shots.row(name)?.group == group }
  }

  claim if succeeds {
    every name: Name {
      @shots.row(name) == (old @shots).row(name)
        or ((old @shots).row(name) is none and shots.has(name))
    }
  }

  // Only a trim moves a look, a balance or a version, and a new group is neutral.
  claim identical(@balances, old @balances)
  claim if succeeds { @groups.differs_only_at(old @groups, group) }
  claim if succeeds {
    @groups.row(group) is some(now)
      and now.version == result
      and has_same_look(now, (old @groups).row(group) else Group.new())
  }

  // An ADD that fits the quotas is accepted, unless one of its shots is in another group.
  claim if (old self).has_room(group, shots.size) {
    succeeds == every name in shots { ((old @shots).row(name)?.group else group) == group }
  }

  if not @groups.has(group) and @groups.size() >= max_groups { fail Rejection.full }
  var row = @groups.get(group) else Group.new()
  for done, name in shots {
    invariant if (old self).has_room(group, shots.size) { @has_room(group, shots.size - done) }
    invariant has_same_look(row, @groups.row(group) else Group.new())
    invariant every other: Name {
      @shots.row(other) == (old @shots).row(other)
        or ((old @shots).row(other) is none
          and @shots.row(other)?.group == group
          and shots.has(other))
    }

    invariant if @groups.row(group) is some(was) {
      identical(row, was) and identical(@shots, old @shots) or row.revision() > was.revision()
    }

    if @shots.get(name) is some(shot) {
      if shot.group != group { fail Rejection.taken(name, shot.group) }
      continue
    }

    if @shots.size() >= max_shots or @count_shots_in(group) >= max_shots_per_group {
      fail Rejection.full
    }

    @shots.insert(name, Shot { group })
    row.note_shot_change()
  }

  @groups.put(group, row)
  row.version
}

// The shot's group stays, even if it's now empty, so that its versions are never used again.
// Without `has_memory`, this adds no row.
pub fn State.remove_shot(edit self, name: Name, has_memory: Bool = true) {
  // Any shot can be removed. No other goes with it, and no look, balance or version moves.
  claim identical(@balances, old @balances)
  claim succeeds == ((old @shots).row(name) is not none)
  claim if succeeds {
    @shots.row(name) is none and @shots.differs_only_at(old @shots, name)
  }

  claim every group: Name {
    if (old @groups).row(group) is some(was) {
      @groups.row(group) is some(now) and has_same_look(now, was)
    }
  }

  shot = @shots.get(name) else fail Rejection.no_shot(name)
  var group = @groups.get(shot.group) else panic("a shot's group is never removed")
  group.note_shot_change()
  if has_memory {
    @departures.put((shot.group, name), group.version)
  } else {
    group.lose_track_of_departures()
  }

  @groups.put(shot.group, group)
  @shots.remove(name)
}

// Returns the group's version. The old name is left as a removed shot's is.
pub fn State.rename_shot(edit self, name: Name, new_name: Name) -> Version {
  // **One name.** The shot is in its group under just the new name, and no other shot moves.
  claim if succeeds {
    @shots.row(name) is none
      and @shots.row(new_name) is not none
      and @shots.row(new_name) == (old @shots).row(name)
      and every other: Name {
        other == name or other == new_name or @shots.row(other) == (old @shots).row(other)
      }
  }

  // **Same values.** It shows what it showed before, and so does every other shot.
  claim if succeeds {
    every other: Name {
      if (old self).look_of(other) returns was {
        @look_of(if other == name { new_name } else { other }) returns now
          and now.group == was.group
          and now.version == was.version
          and identical(now.values, was.values)
      }
    }
  }

  // The new name has the shot's balance in this group. Every other balance stays, even the old
  // name's.
  claim if succeeds and (old @shots).row(name) is some(was) {
    identical(@saved_balance(was.group, new_name), (old self).saved_balance(was.group, name))
      and @balances.differs_only_at(old @balances, (was.group, new_name))
      and @groups.row(was.group)?.version == result
  }

  // It isn't a trim.
  claim identical(@session_log, old @session_log)
  claim every group: Name {
    if (old @groups).row(group) is some(was) {
      @groups.row(group) is some(now) and has_same_look(now, was)
    }
  }

  // It's accepted whatever the quotas, unless the new name is in use or may have had other values.
  claim if fails { identical(self, old self) }
  claim match ((old @shots).row(name), (old @shots).row(new_name)) {
    (none, _) => fails Rejection(:no_shot(missing)) and missing == name
    (some(_), some(other)) =>
      fails Rejection(:taken(wanted, group)) and wanted == new_name and group == other.group
    (some(was), none) => fails
      == (old self).would_clash(was.group, new_name, (old self).saved_balance(was.group, name))
  }

  shot = @shots.get(name) else fail Rejection.no_shot(name)
  if @shots.get(new_name) is some(other) { fail Rejection.taken(new_name, other.group) }
  group = shot.group
  balance = @balance_of(group, name)
  if @would_clash(group, new_name, balance) { fail Rejection.recently_used(new_name, group) }

  @remove_shot(name)  // This comes first, since the group or the day may be full.
  @shots.insert(new_name, Shot { group })

  // A neutral shot needs no row, unless there's an earlier shot's to replace.
  if @balances.has((group, name)) or @balances.has((group, new_name)) {
    @balances.put((group, new_name), balance)
  }

  @group(group).version
}

// Whether this balance would give a name a second set of values at its group's current version.
fn State.would_clash(self, group: Name, name: Name, balance: Balance) -> Bool {
  // It never stands in the way of the same values, or of a name that's known not to have been here.
  claim if result {
    @groups.row(group) is some(row)
      and balance.under(row.look) != @saved_balance(group, name).under(row.look)
      and (@shots.row(name)?.group == group
        or @departures.row((group, name)) == row.version
        or row.departures is not :all_noted)
  }

  @may_have_shown(group, name)
    and @groups.get(group) is some(row)
    and balance.under(row.look) != @balance_of(group, name).under(row.look)
}

// Whether clients may have been shown this shot in this group, at the group's current version.
fn State.may_have_shown(self, group: Name, shot: Name) -> Bool {
  // That's true of each of a group's shots, and `rules` shows that it stays true until a trim.
  claim if @groups.row(group) is not none and @shots.row(shot)?.group == group { result }

  row = @groups.get(group) else return false
  @shots.get(shot)?.group == group
    or @departures.get((group, shot)) == row.version
    or row.departures is not :all_noted
}

spec fn State.has_room(self, group: Name, new_shots: Int) -> Bool {
  (@groups.row(group) is not none or @groups.count_in(:all) < 10_000)
    and @shots.count_in(:all) + new_shots <= 10_000
    and @shots.rows_with(it => it.group, group).size() + new_shots <= 1_000
}

spec fn has_same_look(a: Group, b: Group) -> Bool {
  a.version == b.version and identical(a.look, b.look)
}

// ## Trims

// Returns the group's new version.
pub fn State.trim(edit self, name: Name, seen: Version, trim: Trim, now: Moment) -> Version {
  // Nobody overwrites a look that they haven't seen, in this group or in any other.
  claim if succeeds { (old @groups).row(name)?.version == seen }
  claim if succeeds { result == seen + 1 and @groups.row(name)?.version == result }
  claim if succeeds { @groups.differs_only_at(old @groups, name) }
  claim if fails { identical(self, old self) }
  claim identical(@shots, old @shots) and identical(@balances, old @balances)

  // A stale trim is told the version that's saved.
  claim if (old @groups).row(name) is some(was) and was.version != seen {
    fails Rejection(:stale(current)) and current == was.version
  }

  // A valid trim from the current version is always accepted, and its look is the one that's saved.
  claim if (old @groups).row(name) is some(was) and was.version == seen {
    succeeds == (was.look.trimmed(trim) is not none)
      and (fails or identical(@groups.row(name)?.look, was.look.trimmed(trim)))
  }

  var group = @group(name)
  group.apply(seen, trim)
  @groups.put(name, group)
  @session_log.insert((name, group.version), LogEntry {
    at: now,
    kind: match trim.kind {
      :set => :set
      :nudge => :nudge
    },
    look: group.look,
  })

  group.version
}

// Gives some of a group's shots a balance, and returns the group's new version.
pub fn State.balance(
  edit self,
  name: Name,
  seen: Version,
  numbers: BalanceNumbers,
  shots: [Name],
  now: Moment,
) -> Version {
  // It's a trim, which raises the version by one. It leaves every look and every group's shots.
  claim if succeeds {
    (old @groups).row(name) is some(was)
      and @groups.row(name) is some(saved)
      and was.version == seen
      and saved.version == seen + 1
      and result == saved.version
      and identical(saved.look, was.look)
  }

  claim @groups.differs_only_at(old @groups, name) and identical(@shots, old @shots)
  claim if fails { identical(self, old self) }

  // The named shots get this balance in this group, and no other balance changes.
  claim if succeeds {
    every shot in shots {
      identical(@balances.row((name, shot)), Balance.from_numbers(numbers))
    }
  }

  claim every key: (Name, Name) {
    identical(@balances.row(key), (old @balances).row(key)) or (key.0 == name and shots.has(key.1))
  }

  // The log has that balance, and just those shots.
  claim if succeeds {
    @session_log.row((name, result))?.kind is some(:balance(given, listed))
      and identical(some(given), Balance.from_numbers(numbers))
      and (every shot in shots { listed.has(shot) })
      and every shot in listed { shots.has(shot) }
  }

  // A stale one is told the version that's saved, and a valid one is always accepted.
  claim if (old @groups).row(name) is some(was) and was.version != seen {
    fails Rejection(:stale(current)) and current == was.version
  }

  claim succeeds
    == ((old @groups).row(name)?.version == seen
      and (every shot in shots { (old @shots).row(shot)?.group == name })
      and Balance.from_numbers(numbers) is not none)

  var group = @group(name)
  group.note_balance(seen)
  @check_all_in(name, shots)
  balance = Balance.from_numbers(numbers) else fail Rejection.range
  for shot in shots {
    invariant every key: (Name, Name) {
      identical(@balances.row(key), (old @balances).row(key))
        or (key.0 == name and shots.has(key.1) and @balances.row(key) is not none)
    }

    @balances.put((name, shot), balance)
  }

  @groups.put(name, group)

  var logged = shots.sorted()
  logged.dedup()
  @session_log.insert((name, group.version), LogEntry {
    at: now,
    kind: :balance(balance, logged),
    look: group.look,
  })

  group.version
}

// Fails for the first of these shots that isn't in the group.
fn State.check_all_in(self, group: Name, shots: [Name]) {
  claim succeeds == every shot in shots { @shots.row(shot)?.group == group }

  for shot in shots {
    found = @shots.get(shot) else fail Rejection.no_shot(shot)
    if found.group != group { fail Rejection.taken(shot, found.group) }
  }
}

// Walks a group's first `count` entries after the version `after`. They may be too large to copy.
pub fn State.log_after(
  self,
  name: Name,
  after: Version,
  count: Size,
) -> store.Iter<(Name, Version), LogEntry> {
  _ = @group(name)
  @session_log.all().under(name).after((name, after)).limit(count)
}

// ## Reading looks

// What a client is shown of one shot.
pub data ShotLook { shot: Name, group: Name, version: Version, values: Cdl }

// Every look that a client is shown of a shot comes from here. Make one call for a whole reply.
pub fn State.looks_of(self, shots: [Name]) -> List<ShotLook> {
  // **Never mixed.** Two shots of one group have the same version, and only their balances can make
  // their values differ.
  claim if succeeds {
    every a in result {
      every b in result {
        if a.group == b.group {
          a.version == b.version
            and if identical(@saved_balance(a.group, a.shot), @saved_balance(b.group, b.shot)) {
              identical(a.values, b.values)
            }
        }
      }
    }
  }

  // It answers for just the shots that were asked for, each with its own balance under its own
  // group's current look.
  claim succeeds == every shot in shots { @shots.row(shot) is not none }
  claim if succeeds {
    result.size == shots.size
      and every i in 0..shots.size { result[i].shot == shots[i] and @is_current(result[i]) }
  }

  shots.map(name => @look_of(name))
}

// Returns a group's shots, in the order of their names.
pub fn State.looks_in(self, group: Name) -> List<ShotLook> {
  // **A whole group.** It has each of the group's shots once, with the current look, and no others.
  claim succeeds and @is_listing(result) and every shown in result { shown.group == group }
  claim succeeds and every name: Name {
    if @shots.row(name)?.group == group { lists(result, name) }
  }

  @looks_of(@shots.all_with_key(it => it.group, group).keys())
}

// Returns every shot, in the order of their names.
pub fn State.all_looks(self) -> List<ShotLook> {
  // **The whole day.** It has each shot once, with its group's current look, and no others.
  claim succeeds and @is_listing(result)
  claim succeeds and every name: Name {
    if @shots.row(name) is not none { lists(result, name) }
  }

  @looks_of(@shots.all().keys())
}

// Returns each of a group's shots with its balance, in the order of their names.
pub fn State.balances_in(self, group: Name) -> List<(Name, Balance)> {
  // It has each of the group's shots once, with the balance that its values come from, and no
  // others.
  claim every i in 0..result.size {
    @shots.row(result[i].0)?.group == group
      and identical(result[i].1, @saved_balance(group, result[i].0))
      and every earlier in 0..i { result[earlier].0 != result[i].0 }
  }

  claim every name: Name {
    if @shots.row(name)?.group == group {
      any listed in result { listed.0 == name }
    }
  }

  @shots.all_with_key(it => it.group, group).keys().map(shot => (shot, @balance_of(group, shot)))
}

fn State.look_of(self, name: Name) -> ShotLook {
  claim succeeds == (@shots.row(name) is not none)
  claim if succeeds { result.shot == name and @is_current(result) }

  shot = @shots.get(name) else fail Rejection.no_shot(name)
  group = @groups.get(shot.group) else panic("a shot's group is never removed")
  values = @balance_of(shot.group, name).under(group.look)
  ShotLook { shot: name, group: shot.group, version: group.version, values }
}

fn State.balance_of(self, group: Name, shot: Name) -> Balance {
  @balances.get((group, shot)) else Balance.neutral()
}

spec fn State.is_current(self, shown: ShotLook) -> Bool {
  @shots.row(shown.shot) is some(shot)
    and shot.group == shown.group
    and @groups.row(shown.group) is some(group)
    and group.version == shown.version
    and identical(shown.values, @saved_balance(shown.group, shown.shot).under(group.look))
}

spec fn State.saved_balance(self, group: Name, shot: Name) -> Balance {
  @balances.row((group, shot)) else Balance.neutral()
}

// Whether these are current looks, with no shot twice.
spec fn State.is_listing(self, looks: [ShotLook]) -> Bool {
  every i in 0..looks.size {
    @is_current(looks[i]) and every earlier in 0..i { looks[earlier].shot != looks[i].shot }
  }
}

spec fn lists(looks: [ShotLook], shot: Name) -> Bool {
  any shown in looks { shown.shot == shot }
}
