// What a person's or a team's name may hold.

// What a new name has to be. The types that are saved allow more, since older releases did.
pub type NewName = Text where can_be_used(it), "That name has a character that can't be used."

pub fn can_be_used(name: Str) -> Bool { not name.chars.any(sets_direction) }

// These set the direction of all that follows them, or end a stretch that has one of its own.
fn sets_direction(char: Char) -> Bool { char is '\u{202A}'..='\u{202E}' | '\u{2066}'..='\u{2069}' }
