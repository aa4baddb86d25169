// Helpers for the tests of this module's parts, and for the model.
import ./looks { Cdl, LookTrimKind }

fn trim_of(kind: LookTrimKind, value: F64) -> LookTrim {
  LookTrim { kind, values: Cdl.from_numbers([value; 10]) }
}

fn nudge(edit state: State, seen: Version) {
  _ = state.trim_look("a", seen, trim_of(:nudge, 0.5), Moment.epoch())
}

// Leaves just what a build from before RENAME would have saved.
pub fn forget_departures(edit state: State) {
  state.departures.clear()
  for (name, group) in state.groups.all().to_list() {
    state.groups.put(name, groups.as_before_renames(group))
  }
}
