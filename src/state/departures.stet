// What's remembered of the shots that have left a group.
part of state

// Whether this balance would give a name a second set of values at its group's current version.
fn State.would_clash(self, group: Name, name: Name, balance: Balance) -> Bool {
  // It never stands in the way of the same values, or of a name that's known not to have been here.
  claim if result {
    @groups.row(group) is some(row)
      and balance.under(row.look) != @saved_balance(group, name).under(row.look)
      and (@shots.row(name)?.group == group
        or @departures.row((group, name)) == row.version
        or row.departures is not :all_noted)
  }

  @may_have_shown(group, name)
    and @groups.get(group) is some(row)
    and balance.under(row.look) != @balance_of(group, name).under(row.look)
}

// Whether clients may have been shown this shot in this group, at the group's current version.
fn State.may_have_shown(self, group: Name, shot: Name) -> Bool {
  // That's true of each of a group's shots, and `rules` shows that it stays true until a trim.
  claim if @groups.row(group) is not none and @shots.row(shot)?.group == group { result }

  row = @groups.get(group) else return false
  @shots.get(shot)?.group == group
    or @departures.get((group, shot)) == row.version
    or row.departures is not :all_noted
}

// Whether each shot that may have been shown at a version that's still current is remembered, and
// has the same values. So a shot, a group and a version always mean the same values.
spec fn keeps_shown_values(before: State, after: State) -> Bool {
  every group: Name {
    every shot: Name {
      if before.may_be_known(group, shot)
          and before.groups.row(group) is some(was)
          and after.groups.row(group) is some(now)
          and now.version == was.version {
        after.may_be_known(group, shot)
          and after.saved_balance(group, shot).under(now.look)
            == before.saved_balance(group, shot).under(was.look)
      }
    }
  }
}

// Whether a client may know a name's values at its group's current version. If any shot could have
// left without a note, that goes for every name, whatever the code makes of it.
spec fn State.may_be_known(self, group: Name, shot: Name) -> Bool {
  @may_have_shown(group, shot)
    or (@groups.row(group) is some(row) and row.departures is not :all_noted)
}
