// What a person's or a team's name may hold.

// These set the direction of all that follows them, or end a stretch that has one of its own.
fn sets_direction(char: Char) -> Bool { char is '\u{202A}'..='\u{202E}' | '\u{2066}'..='\u{2069}' }

// This is only asked of a new name, since older data has some that it would refuse.
pub fn can_be_used(name: Str) -> Bool {
  for char in name.chars {
    if sets_direction(char) { return false }
  }

  true
}
