// One team's game on one tray: its weighings, and whose turn it is.
import ../share/puzzle { Puzzle, Weighing }
import ./inquiry { Inquiry }

// How long a turn has to wait before a teammate may skip it.
const patience = 10m

// `players` is a queue of user ids, and it's the first one's turn. `turn` counts every turn that
// has ended, so a call can say which one it was meant for. `weighers` has who made each weighing.
// `former_players` lost their seats by going off the team. If they all have, the queue is empty.
pub data Game {
  inquiry: Inquiry,
  players: List<Text>,
  turn: Int = 0,
  turn_began: Moment,
  weighers: List<Text> = [],
  former_players: List<Text> = [],
} where weighers.size == inquiry.steps.size

pub fn Game.new(puzzle: Puzzle, players: List<Text>, now: Moment) -> Game {
  Game { inquiry: Inquiry { puzzle }, players, turn_began: now }
}

pub fn Game.is_turn_of(self, person_id: Str) -> Bool { @players.first() == person_id }

pub fn Game.has_kept_waiting(self, now: Moment) -> Bool { now >= @turn_began + patience }

pub fn Game.after_turn(self, now: Moment) -> Game {
  Game { ..self, players: @players[1..] + [@players[0]], turn: @turn + 1, turn_began: now }
}

pub fn Game.after_weighing(self, weighing: Weighing, now: Moment) -> Game {
  require @inquiry.objection_to(weighing) is none

  weighed = Game { ..self, inquiry: @inquiry.after(weighing), weighers: @weighers + [@players[0]] }
  weighed.after_turn(now)
}

pub fn Game.all_players(self) -> List<Text> { @players + @former_players }

pub spec fn Game.has_no_repeats(self) -> Bool {
  @players.all_distinct(id => id)
    and @former_players.all_distinct(id => id)
    and every id in @players { not @former_players.has(id) }
}

// Seats someone at the back. If the queue was empty, their turn begins.
pub fn Game.after_seating(self, person_id: Str, now: Moment) -> Game {
  claim result.players == @players + [person_id]
  claim result.former_players == @former_players.filter(id => id != person_id)
  claim result.inquiry == @inquiry and result.weighers == @weighers and result.turn == @turn
  claim result.turn_began == if @players.is_empty() { now } else { @turn_began }
  claim if @has_no_repeats() and not @players.has(person_id) { result.has_no_repeats() }

  Game {
    ..self,
    players: @players + [person_id],
    former_players: @former_players.filter(id => id != person_id),
    turn_began: if @players.is_empty() { now } else { @turn_began },
  }
}

// Takes these people out of the queue. If it was the turn of one of them, the next player's begins.
pub fn Game.after_losing(self, leavers: [Text], now: Moment) -> Game {
  claim result.players == @players.filter(id => not leavers.has(id))
  claim result.former_players == @former_players + leavers
  claim result.inquiry == @inquiry and result.weighers == @weighers
  claim if @players.first() is some(first) and leavers.has(first) {
    result.turn == @turn + 1 and result.turn_began == now
  } else {
    result.turn == @turn and result.turn_began == @turn_began
  }

  claim if @has_no_repeats()
      and leavers.all_distinct(id => id)
      and leavers.all(id => @players.has(id)) {
    result.has_no_repeats()
  }

  ends_turn = @players.first() is some(first) and leavers.has(first)
  Game {
    ..self,
    players: @players.filter(id => not leavers.has(id)),
    former_players: @former_players + leavers,
    turn: if ends_turn { @turn + 1 } else { @turn },
    turn_began: if ends_turn { now } else { @turn_began },
  }
}
