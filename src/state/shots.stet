// The commands that change which shots a group has: ADD, REMOVE and RENAME. None is a trim.
part of state

// Puts shots in a group, which is created if it's new, and returns the group's version. It's safe
// to repeat, since a shot that's already there is left alone.
pub fn State.add_shots(edit self, group: Name, shots: [Name]) -> Version {
  // The named shots are now in the group, and no shot has been moved, lost or made up.
  claim if succeeds {
    every name in shots { @shots.row(name)?.group == group }
  }

  claim if succeeds {
    every name: Name {
      @shots.row(name) == (old @shots).row(name)
        or ((old @shots).row(name) is none and shots.has(name))
    }
  }

  // Only a trim moves a look, a balance or a version, and a new group is neutral.
  claim identical(@balances, old @balances)
  claim if succeeds { @groups.differs_only_at(old @groups, group) }
  claim if succeeds {
    @groups.row(group) is some(now)
      and now.version == result
      and has_same_look_and_version(now, (old @groups).row(group) else Group.new())
  }

  // An ADD that fits the quotas is accepted, unless one of its shots is in another group.
  claim if (old self).has_room(group, shots.size) {
    succeeds == every name in shots { ((old @shots).row(name)?.group else group) == group }
  }

  if not @groups.has(group) and @groups.size() >= max_groups { fail Rejection.full }
  var row = @groups.get(group) else Group.new()
  for done, name in shots {
    invariant if (old self).has_room(group, shots.size) { @has_room(group, shots.size - done) }
    invariant has_same_look_and_version(row, @groups.row(group) else Group.new())
    invariant every other: Name {
      @shots.row(other) == (old @shots).row(other)
        or ((old @shots).row(other) is none
          and @shots.row(other)?.group == group
          and shots.has(other))
    }

    invariant if @groups.row(group) is some(was) {
      identical(row, was) and identical(@shots, old @shots) or row.revision() > was.revision()
    }

    if @shots.get(name) is some(shot) {
      if shot.group != group { fail Rejection.taken(name, shot.group) }
      continue
    }

    if @shots.size() >= max_shots or @count_shots_in(group) >= max_shots_per_group {
      fail Rejection.full
    }

    @shots.insert(name, Shot { group })
    row.note_shot_change()
  }

  @groups.put(group, row)
  row.version
}

// The shot's group stays, even if it's now empty, so that its versions are never used again.
pub fn State.remove_shot(edit self, name: Name, departure: Departure) {
  // Any shot can be removed. No other goes with it, and no look, balance or version moves.
  claim identical(@balances, old @balances)
  claim keeps_looks_and_versions(old self, self)
  claim succeeds == ((old @shots).row(name) is not none)
  claim if succeeds {
    @shots.row(name) is none and @shots.differs_only_at(old @shots, name)
  }

  shot = @shots.get(name) else fail Rejection.no_shot(name)
  @record_departure(shot.group, name, departure)
  @shots.remove(name)
}

// Returns the group's version. The old name is left as a removed shot's is.
pub fn State.rename_shot(edit self, name: Name, new_name: Name) -> Version {
  // **One name.** The shot is in its group under just the new name, and no other shot moves.
  claim if succeeds {
    @shots.row(name) is none
      and @shots.row(new_name) is not none
      and @shots.row(new_name) == (old @shots).row(name)
      and every other: Name {
        other == name or other == new_name or @shots.row(other) == (old @shots).row(other)
      }
  }

  // **Same values.** It shows what it showed before, and so does every other shot.
  claim if succeeds {
    every other: Name {
      if (old self).look_of(other) returns was {
        @look_of(if other == name { new_name } else { other }) returns now
          and now.group == was.group
          and now.version == was.version
          and identical(now.values, was.values)
      }
    }
  }

  // The new name has the shot's balance in this group. Every other balance stays, even the old
  // name's.
  claim if succeeds and (old @shots).row(name) is some(was) {
    identical(@saved_balance(was.group, new_name), (old self).saved_balance(was.group, name))
      and @balances.differs_only_at(old @balances, (was.group, new_name))
      and @groups.row(was.group)?.version == result
  }

  // It isn't a trim.
  claim identical(@session_log, old @session_log)
  claim keeps_looks_and_versions(old self, self)

  // It's accepted whatever the quotas, unless the new name is in use or may have had other values.
  claim if fails { identical(self, old self) }
  claim match ((old @shots).row(name), (old @shots).row(new_name)) {
    (none, _) => fails Rejection(:no_shot(missing)) and missing == name
    (some(_), some(other)) =>
      fails Rejection(:taken(wanted, group)) and wanted == new_name and group == other.group
    (some(was), none) => fails
      == (old self).would_clash(was.group, new_name, (old self).saved_balance(was.group, name))
  }

  shot = @shots.get(name) else fail Rejection.no_shot(name)
  if @shots.get(new_name) is some(other) { fail Rejection.taken(new_name, other.group) }
  group = shot.group
  balance = @balance_of(group, name)
  if @would_clash(group, new_name, balance) { fail Rejection.recently_used(new_name, group) }

  @remove_shot(name, :noted)  // This comes first, since the group or the day may be full.
  @shots.insert(new_name, Shot { group })

  // A neutral shot needs no row, unless there's an earlier shot's to replace.
  if @balances.has((group, name)) or @balances.has((group, new_name)) {
    @balances.put((group, new_name), balance)
  }

  @group(group).version
}

spec fn State.has_room(self, group: Name, new_shots: Int) -> Bool {
  (@groups.row(group) is not none or @groups.count_in(:all) < 10_000)
    and @shots.count_in(:all) + new_shots <= 10_000
    and @shots.rows_with(it => it.group, group).size() + new_shots <= 1_000
}

spec fn has_same_look_and_version(a: Group, b: Group) -> Bool {
  a.version == b.version and identical(a.look, b.look)
}

// Whether every group is still there, with the look and the version that it had.
spec fn keeps_looks_and_versions(before: State, after: State) -> Bool {
  every group: Name {
    if before.groups.row(group) is some(was) {
      after.groups.row(group) is some(now) and has_same_look_and_version(now, was)
    }
  }
}
