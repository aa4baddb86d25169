import ./names { Name }

// Why a request was refused. A request that's refused changes nothing.
pub type Rejection =
  | unknown  // There's no such command.
  | args  // It has the wrong number of arguments.
  | bad_name  // A name is too long, or has a character that isn't allowed.
  | bad_number  // A version or a value isn't a number.
  | range  // A value would be out of range.
  | stale(current: Int)  // The trim names a version that isn't the group's.
  | no_group(group: Name)  // There's no such group.
  | no_shot(shot: Name)  // There's no such shot.
  | taken(shot: Name, group: Name)  // The shot is in another group, or has the name that's wanted.
  | recently_used(name: Name, group: Name)  // The name had other values at the group's version.
  | full  // It would pass one of the server's quotas.

pub fn Rejection.reply(self) -> Text {
  match self {
    :unknown => "ERR unknown\n"
    :args => "ERR args\n"
    :bad_name => "ERR bad_name\n"
    :bad_number => "ERR bad_number\n"
    :range => "ERR range\n"
    :stale(current) => "ERR stale {current}\n"
    :no_group(group) => "ERR no_group {group}\n"
    :no_shot(shot) => "ERR no_shot {shot}\n"
    :taken(shot, group) => "ERR taken {shot} {group}\n"
    :recently_used(name, group) => "ERR recently_used {name} {group}\n"
    :full => "ERR full\n"
  }
}
