// One group's look and version. They're kept once for the group, and not once for each shot, so
// there's no moment at which only some of its shots have been updated.
import server/store
import ./looks { Look, LookTrim }
import ./rejection { Rejection }

pub type Version = Int where it >= 0

// Whether a group has noted every shot that left it at its current version. state/departures.stet
// says why that matters. The last two cases mean the same, and both stay because both are in saved
// folders: to drop one would take a migration, which no earlier build could go back over.
pub type Tracking =
  | all_noted
  | some_unnoted  // A shot left when there was no memory to note it.
  | before_notes  // A build from before RENAME wrote the group, and those noted none.

pub type Group {
  pub readonly look: Look,
  pub readonly version: Version,
  shot_changes: Int,
  pub readonly tracking: Tracking = :before_notes,  // The default is for rows from those builds.
}

pub Group is store.Row { tracking as "departures" }

pub fn Group.new() -> Group {
  Group { look: Look.neutral(), version: 0, shot_changes: 0, tracking: :all_noted }
}

// This rises whenever subscribers need an update, which is for a trim or a change to the shots.
pub fn Group.revision(self) -> Int { @version + @shot_changes }

pub fn Group.note_shot_change(edit self) { @shot_changes += 1 }

pub fn Group.lose_track_of_departures(edit self) { @tracking = :some_unnoted }

pub fn Group.has_lost_track_of_departures(self) -> Bool { @tracking is not :all_noted }

// `seen` is the version that the colorist was looking at.
pub fn Group.trim_look(edit self, seen: Version, trim: LookTrim) {
  // **Versions.** An accepted trim is applied once, and raises the version by exactly one.
  claim if succeeds {
    @version == old @version + 1 and identical(some(@look), (old @look).trimmed(trim))
  }

  // **Stale trims.** A trim from any other version is refused with the current one.
  claim if seen != old @version { fails Rejection(:stale(current)) and current == @version }
  claim succeeds == (seen == old @version and (old @look).trimmed(trim) is not none)
  claim if fails { identical(self, old self) }

  @check_seen(seen)
  @look = @look.trimmed(trim) else fail Rejection.range
  @raise_version()
}

// A BALANCE is a trim too, but it leaves the group's own look alone.
pub fn Group.note_balance(edit self, seen: Version) {
  @check_seen(seen)
  @raise_version()
}

fn Group.raise_version(edit self) {
  @version += 1
  @tracking = :all_noted  // No shot has left at the new version.
}

fn Group.check_seen(self, seen: Version) {
  if seen != @version { fail Rejection.stale(@version) }
}
