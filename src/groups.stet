// One group's look and version. They're kept once for the group, and not once for each shot, so
// there's no moment at which only some of its shots have been updated.
import server/store
import ./looks { Look }

pub type Version = Int where it >= 0

pub type Group { pub readonly look: Look, pub readonly version: Version }

pub Group is store.Row

pub fn Group.new() -> Group { Group { look: Look.neutral(), version: 0 } }
