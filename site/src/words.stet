// How the page words the puzzle.
import locale
import ../../share/puzzle { Puzzle, Weight }

pub fn letter(weight: Weight) -> Text { "ABCDEFGHIJKL"[weight..weight + 1] }

pub fn weighings(count: Int) -> Text { count.with_noun("weighing", "weighings") }

pub fn puzzle_summary(puzzle: Puzzle) -> Text {
  limit = if puzzle.has_small_pans() { ", {puzzle.pan_limit} to a pan" } else { "" }
  "{puzzle.size} weights{limit}"
}

pub fn moment(at: Moment) -> Text {
  "{locale.moment_date(at, :month_and_day)}, {locale.moment_time(at)}"
}
