// Who has left a group, and why a RENAME can get `recently_used`.
//
// A shot, a group and a version always have to mean the same values, since a client may keep what
// it was shown until the version moves. A trim can't break that, because it raises the version. Nor
// can an ADD, because a name that comes back to a group has the balance that it had there. But a
// RENAME brings a balance to a name and raises no version. If that name has left the group since
// the last trim, it could show a second set of values at one version. So:
//
// 1. When a name leaves a group, by REMOVE or RENAME, the table `departures` notes the group's
//    version. The next trim makes that note out of date, so nothing has to clear it.
// 2. A note may be missing, since a REMOVE has to work when the memory is full, and builds from
//    before RENAME made none. The group's `tracking` says so until its next trim, and until then
//    every name counts as having left.
// 3. A RENAME is refused if the new name may have been shown at this version, and the balance that
//    was kept for it gives other values than the shot's own.
part of state

// Whether a shot that leaves gets a note, which takes memory.
pub type Departure = noted | unnoted

// Records that a shot is leaving its group, which is news for the group's subscribers.
fn State.record_departure(edit self, group: Name, shot: Name, departure: Departure) {
  var row = @groups.get(group) else panic("a shot's group is never removed")
  row.note_shot_change()
  match departure {
    :noted => @departures.put((group, shot), row.version)
    :unnoted => row.lose_track_of_departures()
  }

  @groups.put(group, row)
}

// Whether clients may have been shown this shot in this group, at the group's current version.
fn State.may_have_shown(self, group: Name, shot: Name) -> Bool {
  // That's true of each of a group's shots, and `rules` shows that it stays true until a trim.
  claim if @groups.row(group) is not none and @shots.row(shot)?.group == group { result }

  row = @groups.get(group) else return false
  @shots.get(shot)?.group == group
    or @departures.get((group, shot)) == row.version
    or row.has_lost_track_of_departures()
}

// Whether this balance would give a name a second set of values at its group's current version.
fn State.would_clash(self, group: Name, name: Name, balance: Balance) -> Bool {
  // It never stands in the way of the same values, or of a name that's known not to have been here.
  claim if result {
    @groups.row(group) is some(row)
      and balance.under(row.look) != @saved_balance(group, name).under(row.look)
      and (@shots.row(name)?.group == group
        or @departures.row((group, name)) == row.version
        or row.tracking is not :all_noted)
  }

  @may_have_shown(group, name)
    and @groups.get(group) is some(row)
    and balance.under(row.look) != @balance_of(group, name).under(row.look)
}

// Whether a change gives `name` the balance of a shot that leaves the group, and is free to. This
// is how the store's rules tell a RENAME, and hold it to `would_clash` whatever the command did.
fn is_rename_to(before: State, after: State, group: Name, name: Name) -> Bool {
  balance = after.balance_of(group, name)
  is_made_up = after.shots.all_changes(before.shots, (old_name, was, now) => {
    not (was?.group == group and now is none and before.balance_of(group, old_name) == balance)
  })

  not is_made_up and not before.shots.has(name) and not before.would_clash(group, name, balance)
}

// ## What's proved of every change

// Whether each shot that may have been shown at a version that's still current is remembered, and
// has the same values. So a shot, a group and a version always mean the same values.
spec fn keeps_shown_values(before: State, after: State) -> Bool {
  every group: Name {
    every shot: Name {
      if before.may_be_known(group, shot)
          and before.groups.row(group) is some(was)
          and after.groups.row(group) is some(now)
          and now.version == was.version {
        after.may_be_known(group, shot)
          and after.saved_balance(group, shot).under(now.look)
            == before.saved_balance(group, shot).under(was.look)
      }
    }
  }
}

// Whether a client may know a name's values at its group's current version. If any shot could have
// left without a note, that goes for every name, whatever the code makes of it.
spec fn State.may_be_known(self, group: Name, shot: Name) -> Bool {
  @may_have_shown(group, shot)
    or (@groups.row(group) is some(row) and row.tracking is not :all_noted)
}
