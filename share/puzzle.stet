// What a puzzle is made of, and which weighings it allows.

pub const max_weights = 12

// With only two weights, no weighing could say which of them is the odd one.
pub type TraySize = Int where 3 <= it <= max_weights, "Choose from 3 to 12 weights."
pub type PanLimit = Int where 1 <= it <= max_weights / 2, "A pan holds from 1 to 6 weights."

// How many weights there are, and how many of them fit on one pan.
pub data Puzzle { size: TraySize, pan_limit: PanLimit = 6 }

// Whether the pans are too small for some weighing that the tray would allow.
pub fn Puzzle.has_small_pans(self) -> Bool { @pan_limit < @size / 2 }
