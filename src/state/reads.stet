// What clients are shown. Nothing here changes the State.
part of state

// What a client is shown of one shot.
pub data ShotLook { shot: Name, group: Name, version: Version, values: Cdl }

// Every look that a client is shown of a shot comes from here. Make one call for a whole reply.
pub fn State.looks_of(self, shots: [Name]) -> List<ShotLook> {
  // **Never mixed.** Two shots of one group have the same version, and only their balances can make
  // their values differ.
  claim if succeeds {
    every a in result {
      every b in result {
        if a.group == b.group {
          a.version == b.version
            and if identical(@saved_balance(a.group, a.shot), @saved_balance(b.group, b.shot)) {
              identical(a.values, b.values)
            }
        }
      }
    }
  }

  // It answers for just the shots that were asked for, each with its own balance under its own
  // group's current look.
  claim succeeds == every shot in shots { @shots.row(shot) is not none }
  claim if succeeds {
    result.size == shots.size
      and every i in 0..shots.size { result[i].shot == shots[i] and @is_current(result[i]) }
  }

  shots.map(name => @look_of(name))
}

// Returns a group's shots, in the order of their names.
pub fn State.looks_in(self, group: Name) -> List<ShotLook> {
  // **A whole group.** It has each of the group's shots once, with the current look, and no others.
  claim succeeds and @is_listing(result) and every shown in result { shown.group == group }
  claim succeeds and every name: Name {
    if @shots.row(name)?.group == group { lists(result, name) }
  }

  @looks_of(@shots.all_with_key(it => it.group, group).keys())
}

// Returns every shot, in the order of their names.
pub fn State.all_looks(self) -> List<ShotLook> {
  // **The whole day.** It has each shot once, with its group's current look, and no others.
  claim succeeds and @is_listing(result)
  claim succeeds and every name: Name {
    if @shots.row(name) is not none { lists(result, name) }
  }

  @looks_of(@shots.all().keys())
}

// Returns each of a group's shots with its balance, in the order of their names.
pub fn State.balances_in(self, group: Name) -> List<(Name, Balance)> {
  // It has each of the group's shots once, with the balance that its values come from, and no
  // others.
  claim every i in 0..result.size {
    @shots.row(result[i].0)?.group == group
      and identical(result[i].1, @saved_balance(group, result[i].0))
      and every earlier in 0..i { result[earlier].0 != result[i].0 }
  }

  claim every name: Name {
    if @shots.row(name)?.group == group {
      any listed in result { listed.0 == name }
    }
  }

  @shots.all_with_key(it => it.group, group).keys().map(shot => (shot, @balance_of(group, shot)))
}

fn State.look_of(self, name: Name) -> ShotLook {
  claim succeeds == (@shots.row(name) is not none)
  claim if succeeds { result.shot == name and @is_current(result) }

  shot = @shots.get(name) else fail Rejection.no_shot(name)
  group = @groups.get(shot.group) else panic("a shot's group is never removed")
  values = @balance_of(shot.group, name).under(group.look)
  ShotLook { shot: name, group: shot.group, version: group.version, values }
}

spec fn State.is_current(self, shown: ShotLook) -> Bool {
  @shots.row(shown.shot) is some(shot)
    and shot.group == shown.group
    and @groups.row(shown.group) is some(group)
    and group.version == shown.version
    and identical(shown.values, @saved_balance(shown.group, shown.shot).under(group.look))
}

// Whether these are current looks, with no shot twice.
spec fn State.is_listing(self, looks: [ShotLook]) -> Bool {
  every i in 0..looks.size {
    @is_current(looks[i]) and every earlier in 0..i { looks[earlier].shot != looks[i].shot }
  }
}

spec fn lists(looks: [ShotLook], shot: Name) -> Bool {
  any shown in looks { shown.shot == shot }
}

// Walks a group's first `count` entries after the version `after`. They may be too large to copy.
pub fn State.log_after(
  self,
  name: Name,
  after: Version,
  count: Size,
) -> store.Iter<(Name, Version), LogEntry> {
  _ = @group(name)
  @session_log.all().under(name).after((name, after)).limit(count)
}
