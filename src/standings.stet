// How the teams did on one tray.
import fields
import server/backend { User }
import ./access { Score }
import ./account
import ./state { State }

// A team that didn't solve the tray has no place.
pub data Standing {
  place: Int?,
  team_id: Text,
  team_name: Text,
  players: List<Text>,
  weighings: Int,
  is_mine: Bool,
}

pub Standing is fields.Fields

// It's none for someone who may not see the scores yet.
export query of_tray(user: User, db: State, tray_id: Text) -> List<Standing>? {
  _ = access.tray(db, tray_id)
  ranked(db, user, tray_id)
}

pub fn ranked(db: State, user: User, tray_id: Str) -> List<Standing>? {
  in_order(db, user, tray_id, try access.scores(db, user, tray_id))
}

fn in_order(db: State, user: User, tray_id: Str, scores: [Score]) -> List<Standing> {
  standings = scores.map(score => Standing {
    place: place_of(score, scores),
    team_id: score.team_id,
    team_name: db.team_name(score.team_id),
    players: score.players.map(id => account.name_of(db, id)).sorted(),
    weighings: score.weighings,
    is_mine: db.seats.get((tray_id, user.id)) == score.team_id,
  })

  standings.sorted_by(it => (it.place is none, it.weighings, it.team_name[..]))
}

// Teams that tie share a place, and the next place is left out, as in 1, 1, 3.
pub fn place_of(score: Score, scores: [Score]) -> Int? {
  claim (result is not none) == score.is_solved

  if not score.is_solved { return none }
  place_for(score.weighings, scores)
}

// The place of a team that solved the tray in this many weighings.
pub fn place_for(weighings: Int, scores: [Score]) -> Int {
  1 + scores.count(other => other.is_solved and other.weighings < weighings)
}

// A reply leaves out no score, and its places go by the weighings in the teams' saved games.
pub proof fn places_follow_the_games(db: State, user: User, tray_id: Text) {
  claim if of_tray(user, db, tray_id) returns some(shown) {
    every it in shown {
      access.saved_game(db, tray_id, it.team_id) is some(game)
        and it.weighings == game.inquiry.steps.size
        and (it.place is not none) == game.inquiry.is_solved()
    }
  }

  claim if of_tray(user, db, tray_id) returns some(shown)
      and access.scores(db, user, tray_id) returns some(scores) {
    every score in scores {
      any it in shown { it.team_id == score.team_id }
    }
  }

  claim if of_tray(user, db, tray_id) returns some(shown) {
    every ours in shown {
      every theirs in shown {
        if ours.place is some(our_place) and theirs.place is some(their_place) {
          (our_place < their_place) == (ours.weighings < theirs.weighings)
        }
      }
    }
  }
}
