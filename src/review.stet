// What each of a game's weighings ruled out.
import server/backend { User }
import ../share/puzzle { Answer, Explanation, Weighing, Weight }
import ./access
import ./account
import ./balance
import ./game { Game }
import ./inquiry { Inquiry, fitting_after }
import ./solver
import ./state { State }

// An answer that the balance could have given, and how many explanations it would have kept.
pub data Choice { answer: Answer, kept: Int }

// `fitting` is what was left afterward.
pub data Round {
  weighing: Weighing,
  answer: Answer,
  choices: List<Choice>,
  ruled_out: List<Explanation>,
  fitting: List<Explanation>,
}

// `weighers` has the name of whoever made each round's weighing. It's empty if nobody did.
pub data Review { rounds: List<Round>, weighers: List<Text> = [], culprit: Weight? }

// Whether it has this step's weighing and answer, with just what fitted before it and doesn't
// after, and the true count for each answer that it lists.
spec fn is_true_round(round: Round, played: Inquiry, index: Int) -> Bool {
  before = fitting_after(played.puzzle, played.steps[..index])
  after = fitting_after(played.puzzle, played.steps[..index + 1])
  round.weighing == played.steps[index].weighing
    and round.answer == played.steps[index].answer
    and (every choice in round.choices {
      choice.kept == before.count(it => it.predicts(round.weighing) == choice.answer)
    })
    and every explanation: Explanation {
      round.ruled_out.has(explanation) == (before.has(explanation) and not after.has(explanation))
        and round.fitting.has(explanation) == after.has(explanation)
    }
}

fn round_of(played: Inquiry, index: Int) -> Round {
  require 0 <= index < played.steps.size
  claim is_true_round(result, played, index)

  earlier = fitting_after(played.puzzle, played.steps[..index])
  inquiry.Step { weighing, answer } = played.steps[index]
  Round {
    weighing,
    answer,
    choices: [Answer.left_sinks, Answer.level, Answer.right_sinks].map(other => Choice {
      answer: other,
      kept: balance.kept_by(earlier, weighing, other).size,
    }),
    ruled_out: earlier.filter(explanation => explanation.predicts(weighing) != answer),
    fitting: balance.kept_by(earlier, weighing, answer),
  }
}

fn of_inquiry(played: Inquiry) -> Review {
  claim result.culprit == played.culprit() and result.rounds.size == played.steps.size
  claim every i, round in result.rounds { is_true_round(round, played, i) }

  rounds = List.filled_by(played.steps.size, index => round_of(played, index))
  Review { rounds, culprit: played.culprit() }
}

pub fn of_game(db: State, game: Game) -> Review {
  claim result.culprit == game.inquiry.culprit() and result.rounds.size == game.inquiry.steps.size
  claim every i, round in result.rounds { is_true_round(round, game.inquiry, i) }

  Review { ..of_inquiry(game.inquiry), weighers: game.weighers.map(id => account.name_of(db, id)) }
}

pub data TeamReview { team_name: Text, review: Review }

export query of_team(user: User, db: State, tray_id: Text, team_id: Text) -> TeamReview {
  game = access.game_to_review(db, user, tray_id, team_id)
  TeamReview { team_name: db.team_name(team_id), review: of_game(db, game) }
}

// One way to make par.
export query of_par(_user: User, db: State, tray_id: Text) -> Review {
  of_inquiry(solver.best_inquiry(access.closed_tray(db, tray_id).puzzle))
}
