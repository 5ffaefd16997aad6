// What a person's or a team's name may hold, when two count as the same, and how one is kept from
// turning the text around it.
import unicode

// What any release may have saved. Older ones took any character.
pub type SavedUserName = Text where fits_a_user(it)
pub type SavedTeamName = Text where fits_a_team(it)

// What may be entered now. A form shows these messages, and a forbidden character's comes first.
pub type NewName = Text where can_be_used(it), "That name has a character that can't be used."
pub type NewUserName = NewName where fits_a_user(it), "Enter a name of up to 100 characters."
pub type NewTeamName = NewName where fits_a_team(it), "Enter a name of up to 40 characters."

fn fits_a_user(name: Str) -> Bool { not name.is_blank() and name.char_count() <= 100 }
fn fits_a_team(name: Str) -> Bool { not name.is_blank() and name.char_count() <= 40 }

pub fn can_be_used(name: Str) -> Bool {
  not name.chars.any(char => sets_direction(char) or is_control_or_break(char) or is_filler(char))
}

// Names have the same key if they differ only in capitals, in how much space is around their words,
// or in characters that don't show. It's empty if nothing shows.
pub fn team_name_key(name: Str) -> Text {
  var visible = ""
  for char in name.chars {
    is_control = unicode.category(char) == :control and not char.is_space()
    if not is_control and not unicode.is_default_ignorable(char) { visible.push_char(char) }
  }

  unicode.name_key(unicode.words(visible).join(" "))
}

// A saved name as the server sends it, with nothing in it that could break out of `set_apart`.
pub fn shown(saved: Str) -> Text {
  var name = ""
  for char in saved.chars {
    if is_control_or_break(char) {
      name.push(' ')
    } else if not sets_direction(char) {
      name.push_char(char)
    }
  }

  name
}

// For a name that shares its line with other text. Hebrew or Arabic would draw the digits, commas
// and other such names beside it in its own order, unless it's between these two marks.
pub fn set_apart(name: Str) -> Text {
  if name.chars.any(may_run_right_to_left) { "\u{2068}{name}\u{2069}" } else { name }
}

// These set the direction of all that follows them, or end a stretch that has one of its own.
fn sets_direction(char: Char) -> Bool { char is '\u{202A}'..='\u{202E}' | '\u{2066}'..='\u{2069}' }

fn is_control_or_break(char: Char) -> Bool {
  unicode.category(char) == :control or char is '\u{2028}' | '\u{2029}'
}

// These may draw nothing, though Unicode counts them neither as spaces nor as invisible.
fn is_filler(char: Char) -> Bool { char is '\u{FFF9}'..='\u{FFFC}' | '\u{2800}' | '\u{1D159}' }

// The right-to-left mark, and the blocks that Unicode keeps for scripts that run that way.
table may_run_right_to_left(char: Char) -> Bool {
  '\u{200F}'                => true
  '\u{590}'..='\u{8FF}'     => true
  '\u{FB1D}'..='\u{FDFF}'   => true
  '\u{FE70}'..='\u{FEFF}'   => true
  '\u{10800}'..='\u{10FFF}' => true
  '\u{1E800}'..='\u{1EFFF}' => true
  else                      => false
}
