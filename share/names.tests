// One of each way that a character can act on the order of the text around it.
table Piece  | text: Str {
  latin      | "a"
  digit      | "1"
  space      | " "
  hebrew     | "\u{5D0}"
  arabic     | "\u{645}"
  arabic_one | "\u{661}"
  adlam      | "\u{1E900}"
  rtl_mark   | "\u{200F}"
  embedding  | "\u{202B}"
  override   | "\u{202E}"
  pop        | "\u{202C}"
  isolate    | "\u{2067}"
  end        | "\u{2069}"
  line_feed  | "\n"
  next_line  | "\u{85}"
  separator  | "\u{1C}"
  paragraph  | "\u{2029}"
}

fn Piece.is_plain(self) -> Bool { self is :latin | :digit | :space }
fn Piece.is_letter(self) -> Bool { self is :hebrew | :arabic | :arabic_one | :adlam | :rtl_mark }

test "any saved name is either plain, or inside two marks that nothing in it can undo" (
  pieces: List<Piece>,
) {
  drawn = set_apart(shown(pieces.map(it => Text(it.text)).join("")))
  inside = drawn.strip_prefix("\u{2068}")?.strip_suffix("\u{2069}")
  for piece in Piece.all.filter(it => not it.is_plain()) {
    is_kept = piece.is_letter() and pieces.has(piece)
    expect (inside else drawn).contains(piece.text) == is_kept
    expect inside is not none or not is_kept
  }
}

test shown {
  "Bees\u{2069}\u{202E}" => "Bees"
  "\u{202E}slwO"         => "slwO"
  "Two\u{2028}lines"     => "Two lines"
  "Owls\u{2800}"         => "Owls\u{2800}"
}

// This is the list in NOTES.md. The first two are the control characters.
const forbidden: [(Int, Int)] = [
  (0x0, 0x1F),
  (0x7F, 0x9F),
  (0x2028, 0x2029),
  (0x202A, 0x202E),
  (0x2066, 0x2069),
  (0x2800, 0x2800),
  (0xFFF9, 0xFFFC),
  (0x1D159, 0x1D159),
]

test "of all the characters that there are, just the forbidden ones are refused or changed" {
  set_time_limit(2m)
  var misjudged = List<Text>()
  for code in 0..=0x10FFFF {
    char = Char.of(u32(code)) else continue
    (name, is_allowed) = ("a{char}b", not forbidden.any(((from, to)) => from <= code <= to))
    if can_be_used(name) != is_allowed or (is_allowed and shown(name) != name) {
      misjudged.push(code.hex(4))
    }
  }

  expect misjudged == []
}
