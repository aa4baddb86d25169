// The trims, which are the commands that raise a group's version: SET, NUDGE and BALANCE.
part of state

// Applies a SET or a NUDGE to the group's own look, and returns the group's new version.
pub fn State.trim_look(
  edit self,
  name: Name,
  seen: Version,
  trim: LookTrim,
  now: Moment,
) -> Version {
  // Nobody overwrites a look that they haven't seen, in this group or in any other.
  claim if succeeds { (old @groups).row(name)?.version == seen }
  claim if succeeds { result == seen + 1 and @groups.row(name)?.version == result }
  claim if succeeds { @groups.differs_only_at(old @groups, name) }
  claim if fails { identical(self, old self) }
  claim identical(@shots, old @shots) and identical(@balances, old @balances)

  // A stale trim is told the version that's saved.
  claim if (old @groups).row(name) is some(was) and was.version != seen {
    fails Rejection(:stale(current)) and current == was.version
  }

  // A valid trim from the current version is always accepted, and its look is the one that's saved.
  claim if (old @groups).row(name) is some(was) and was.version == seen {
    succeeds == (was.look.trimmed(trim) is not none)
      and (fails or identical(@groups.row(name)?.look, was.look.trimmed(trim)))
  }

  var group = @group(name)
  group.trim_look(seen, trim)
  @groups.put(name, group)
  @session_log.insert((name, group.version), LogEntry {
    at: now,
    kind: match trim.kind {
      :set => :set
      :nudge => :nudge
    },
    look: group.look,
  })

  group.version
}

// Gives some of a group's shots a balance, and returns the group's new version.
pub fn State.balance_shots(
  edit self,
  name: Name,
  seen: Version,
  numbers: BalanceNumbers,
  shots: [Name],
  now: Moment,
) -> Version {
  // It's a trim, which raises the version by one. It leaves every look and every group's shots.
  claim if succeeds {
    (old @groups).row(name) is some(was)
      and @groups.row(name) is some(saved)
      and was.version == seen
      and saved.version == seen + 1
      and result == saved.version
      and identical(saved.look, was.look)
  }

  claim @groups.differs_only_at(old @groups, name) and identical(@shots, old @shots)
  claim if fails { identical(self, old self) }

  // The named shots get this balance in this group, and no other balance changes.
  claim if succeeds {
    every shot in shots {
      identical(@balances.row((name, shot)), Balance.from_numbers(numbers))
    }
  }

  claim every key: (Name, Name) {
    identical(@balances.row(key), (old @balances).row(key)) or (key.0 == name and shots.has(key.1))
  }

  // The log has that balance, and just those shots.
  claim if succeeds {
    @session_log.row((name, result))?.kind is some(:balance(given, listed))
      and identical(some(given), Balance.from_numbers(numbers))
      and (every shot in shots { listed.has(shot) })
      and every shot in listed { shots.has(shot) }
  }

  // A stale one is told the version that's saved, and a valid one is always accepted.
  claim if (old @groups).row(name) is some(was) and was.version != seen {
    fails Rejection(:stale(current)) and current == was.version
  }

  claim succeeds
    == ((old @groups).row(name)?.version == seen
      and (every shot in shots { (old @shots).row(shot)?.group == name })
      and Balance.from_numbers(numbers) is not none)

  var group = @group(name)
  group.note_balance(seen)
  @check_all_in(name, shots)
  balance = Balance.from_numbers(numbers) else fail Rejection.range
  for shot in shots {
    invariant every key: (Name, Name) {
      identical(@balances.row(key), (old @balances).row(key))
        or (key.0 == name and shots.has(key.1) and @balances.row(key) is not none)
    }

    @balances.put((name, shot), balance)
  }

  @groups.put(name, group)

  var logged = shots.sorted()
  logged.dedup()
  @session_log.insert((name, group.version), LogEntry {
    at: now,
    kind: :balance(balance, logged),
    look: group.look,
  })

  group.version
}

// Fails for the first of these shots that isn't in the group.
fn State.check_all_in(self, group: Name, shots: [Name]) {
  claim succeeds == every shot in shots { @shots.row(shot)?.group == group }

  for shot in shots {
    found = @shots.get(shot) else fail Rejection.no_shot(shot)
    if found.group != group { fail Rejection.taken(shot, found.group) }
  }
}
