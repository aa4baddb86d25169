// One group's look and version. They're kept once for the group, and not once for each shot, so
// there's no moment at which only some of its shots have been updated.
import server/store
import ./looks { Look, LookTrim }
import ./rejection { Rejection }

pub type Version = Int where it >= 0

// How much is known of the shots that have left a group at its current version.
pub type Departures =
  | all_noted     // Each is in State's `departures`.
  | some_unnoted  // One left when there was no memory to note it.
  | before_notes  // The version is from a build that noted none.

pub type Group {
  pub readonly look: Look,
  pub readonly version: Version,
  shot_changes: Int,
  pub readonly departures: Departures = :before_notes,
}

pub Group is store.Row

pub fn Group.new() -> Group {
  Group { look: Look.neutral(), version: 0, shot_changes: 0, departures: :all_noted }
}

// This rises whenever subscribers need an update, which is for a trim or a change to the shots.
pub fn Group.revision(self) -> Int { @version + @shot_changes }

pub fn Group.note_shot_change(edit self) { @shot_changes += 1 }

pub fn Group.lose_track_of_departures(edit self) { @departures = :some_unnoted }

// `seen` is the version that the colorist was looking at.
pub fn Group.trim_look(edit self, seen: Version, trim: LookTrim) {
  // **Versions.** An accepted trim is applied once, and raises the version by exactly one.
  claim if succeeds {
    @version == old @version + 1 and identical(some(@look), (old @look).trimmed(trim))
  }

  // **Stale trims.** A trim from any other version is refused with the current one.
  claim if seen != old @version { fails Rejection(:stale(current)) and current == @version }
  claim succeeds == (seen == old @version and (old @look).trimmed(trim) is not none)
  claim if fails { identical(self, old self) }

  @check_seen(seen)
  @look = @look.trimmed(trim) else fail Rejection.range
  @raise_version()
}

// A BALANCE is a trim too, but it leaves the group's own look alone.
pub fn Group.note_balance(edit self, seen: Version) {
  @check_seen(seen)
  @raise_version()
}

fn Group.raise_version(edit self) {
  @version += 1
  @departures = :all_noted  // No shot has left at the new version.
}

fn Group.check_seen(self, seen: Version) {
  if seen != @version { fail Rejection.stale(@version) }
}
