// The group as it's read from a folder that a build from before RENAME wrote.
pub fn as_before_renames(group: Group) -> Group {
  Group { look: group.look, version: group.version, shot_changes: group.shot_changes }
}
