// One team's game on one tray: its weighings, and whose turn it is.
import ../share/puzzle { Puzzle, Weighing }
import ./inquiry { Inquiry }

// How long a turn has to wait before a teammate may skip it.
const patience = 10m

// `players` is a queue of user ids, and it's the first one's turn. `turn` counts every turn that
// has ended, so a call can say which one it was meant for. `weighers` has who made each weighing.
pub data Game {
  inquiry: Inquiry,
  players: List<Text>,
  turn: Int = 0,
  turn_began: Moment,
  weighers: List<Text> = [],
} where players.size > 0 and weighers.size == inquiry.steps.size

pub fn Game.new(puzzle: Puzzle, players: List<Text>, now: Moment) -> Game {
  Game { inquiry: Inquiry { puzzle }, players, turn_began: now }
}

pub fn Game.is_turn_of(self, person_id: Str) -> Bool { @players[0] == person_id }

pub fn Game.has_kept_waiting(self, now: Moment) -> Bool { now >= @turn_began + patience }

pub fn Game.after_turn(self, now: Moment) -> Game {
  Game { ..self, players: @players[1..] + [@players[0]], turn: @turn + 1, turn_began: now }
}

pub fn Game.after_weighing(self, weighing: Weighing, now: Moment) -> Game {
  require @inquiry.objection_to(weighing) is none

  weighed = Game { ..self, inquiry: @inquiry.after(weighing), weighers: @weighers + [@players[0]] }
  weighed.after_turn(now)
}
