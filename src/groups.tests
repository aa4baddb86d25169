import ./looks { Cdl }

// The group as it's read from a folder that a build from before RENAME wrote. The model uses this
// too, and only this module can build a Group.
pub fn as_before_renames(group: Group) -> Group {
  Group { look: group.look, version: group.version, shot_changes: group.shot_changes }
}

test "a group that has lost track of its departures, in either way, has it again after any trim" {
  var group = Group.new()
  expect not group.has_lost_track_of_departures()
  if each(false, true) {
    group = as_before_renames(group)
  } else {
    group.lose_track_of_departures()
  }

  // Neither a change to its shots nor a trim that's refused is enough.
  group.note_shot_change()
  expect group.note_balance(1) fails Rejection.stale(0)
  expect group.has_lost_track_of_departures()

  nudge = LookTrim { kind: :nudge, values: Cdl.from_numbers([0.0; 10]) }
  if each(false, true) { group.trim_look(0, nudge) } else { group.note_balance(0) }
  expect not group.has_lost_track_of_departures()
}
