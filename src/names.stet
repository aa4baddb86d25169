// The names of shots and groups.

pub const max_name_size = 64

// A name has no character that needs escaping, on a line of the protocol or in XML.
pub type Name = Text where is_name(it)

fn is_name(text: Str) -> Bool {
  1 <= text.size <= max_name_size
    and text.bytes.all(c => c is 'A'..='Z' | 'a'..='z' | '0'..='9' | '_' | '-' | '.')
}
