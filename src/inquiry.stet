// One team's weighings on one puzzle, with the balance's answers.
import ../share/puzzle { Answer, Explanation, Puzzle, Weighing, Weight }
import ./balance

pub data Step { weighing: Weighing, answer: Answer }

// The `where` keeps any other answer from being saved, or from being read back from the disk.
pub data Inquiry { puzzle: Puzzle, steps: List<Step> = [] } where is_fair(puzzle, steps)

// Whether each step was allowed, came before the win, and got the balance's own answer.
fn is_fair(puzzle: Puzzle, steps: [Step]) -> Bool {
  every i in 0..steps.size { may_follow(puzzle, steps[..i], steps[i]) }
}

fn may_follow(puzzle: Puzzle, earlier: [Step], step: Step) -> Bool {
  fitting = fitting_after(puzzle, earlier)
  puzzle.objection_to(step.weighing) is none
    and balance.culprit(fitting) is none
    and step.answer == balance.answer_to(fitting, step.weighing)
}

// The explanations that the marks allow, and that fit all of these steps.
pub fn fitting_after(puzzle: Puzzle, steps: [Step]) -> List<Explanation> {
  claim every explanation: Explanation {
    result.has(explanation) == (puzzle.allows(explanation) and fits(explanation, steps))
  }

  puzzle.explanations().filter(explanation => fits(explanation, steps))
}

fn fits(explanation: Explanation, steps: [Step]) -> Bool {
  steps.all(step => explanation.predicts(step.weighing) == step.answer)
}

pub fn Inquiry.fitting(self) -> List<Explanation> { fitting_after(@puzzle, @steps) }

// The odd weight, once the team has won.
pub fn Inquiry.culprit(self) -> Weight? { balance.culprit(@fitting()) }

pub fn Inquiry.is_solved(self) -> Bool { @culprit() is not none }

// Returns why this can't be the next weighing, or none if it can.
pub fn Inquiry.objection_to(self, weighing: Weighing) -> Text? {
  claim (result is none)
    == (not @is_solved()
      and @puzzle.objection_to(weighing) is none
      and balance.is_telling(@fitting(), weighing))

  if @is_solved() { return "Your team has already found the odd weight." }
  if @puzzle.objection_to(weighing) is some(objection) { return objection }
  if balance.is_telling(@fitting(), weighing) { return none }
  "That can't rule anything out, so it wasn't counted. Try other weights."
}

pub fn Inquiry.after(self, weighing: Weighing) -> Inquiry {
  require @objection_to(weighing) is none
  claim never panics  // So the `where` can't refuse a weighing that has no objection.
  claim result.puzzle == @puzzle
  claim result.steps
    == @steps + [Step { weighing, answer: balance.answer_to(@fitting(), weighing) }]

  step = Step { weighing, answer: balance.answer_to(@fitting(), weighing) }
  Inquiry { puzzle: @puzzle, steps: @steps + [step] }
}

// ## What's true of every inquiry

// The balance never lies: some weight could have been odd all along, in a way that its mark allows.
pub proof fn some_explanation_fits(inquiry: Inquiry) {
  claim any explanation: Explanation {
    inquiry.puzzle.allows(explanation) and fits(explanation, inquiry.steps)
  }

  some_fits_first(inquiry, inquiry.steps.size)
}

proof fn some_fits_first(inquiry: Inquiry, count: Int) {
  require 0 <= count <= inquiry.steps.size
  claim fitting_after(inquiry.puzzle, inquiry.steps[..count]).size > 0

  if count == 0 { return }
  some_fits_first(inquiry, count - 1)
  step = inquiry.steps[count - 1]
  before = fitting_after(inquiry.puzzle, inquiry.steps[..count - 1])
  survivor = balance.kept_by(before, step.weighing, step.answer)[0]
  prove before.has(survivor)
}

// The balance is as unhelpful as it can be: no other answer to any of the weighings would have
// left more explanations.
pub proof fn each_answer_kept_the_most(inquiry: Inquiry, index: Int, other: Answer) {
  require 0 <= index < inquiry.steps.size

  spec before = fitting_after(inquiry.puzzle, inquiry.steps[..index])
  spec step = inquiry.steps[index]
  claim before.count(it => it.predicts(step.weighing) == other)
    <= before.count(it => it.predicts(step.weighing) == step.answer)
}

// No team wins by luck while another weight could still be the odd one, and no team that has
// narrowed it to one weight is kept from winning.
pub proof fn a_win_leaves_no_doubt(inquiry: Inquiry, weight: Weight) {
  claim (inquiry.culprit() == weight) == every explanation: Explanation {
    if inquiry.puzzle.allows(explanation) and fits(explanation, inquiry.steps) {
      explanation.weight == weight
    }
  }

  claim inquiry.is_solved() == any odd: Weight { inquiry.culprit() == odd }

  some_explanation_fits(inquiry)
}

// Two teams that begin with the same weighings get the same answers to them.
pub proof fn same_weighings_same_answers(ours: Inquiry, theirs: Inquiry, count: Int) {
  require ours.puzzle == theirs.puzzle
  require 0 <= count <= min(ours.steps.size, theirs.steps.size)
  require every i in 0..count { ours.steps[i].weighing == theirs.steps[i].weighing }
  claim ours.steps[..count] == theirs.steps[..count]

  if count > 0 { same_weighings_same_answers(ours, theirs, count - 1) }
}

// `State.rules` only lets a telling weighing be added. Each of those rules something out, so a game
// has fewer weighings than its tray has explanations.
pub proof fn every_game_ends(inquiry: Inquiry, count: Int) {
  spec puzzle = inquiry.puzzle
  spec steps = inquiry.steps

  require 0 <= count <= steps.size
  require every i in 0..count {
    balance.is_telling(fitting_after(puzzle, steps[..i]), steps[i].weighing)
  }

  claim count + fitting_after(puzzle, steps[..count]).size <= 2 * puzzle.size
  claim count < 2 * puzzle.size

  if count == 0 { return }
  every_game_ends(inquiry, count - 1)
  a_step_keeps_what_it_predicts(puzzle.explanations(), steps, count - 1)
}

proof fn a_step_keeps_what_it_predicts(all: [Explanation], steps: [Step], index: Int) {
  require 0 <= index < steps.size

  spec step = steps[index]
  claim all.filter(it => fits(it, steps[..index + 1]))
    == all
      .filter(it => fits(it, steps[..index]))
      .filter(it => it.predicts(step.weighing) == step.answer)
}

// A team is never stuck. Until it has won, the tray allows a weighing whose answer isn't known.
pub proof fn a_team_can_always_go_on(inquiry: Inquiry) {
  require not inquiry.is_solved()

  spec fitting = inquiry.fitting()
  claim any weighing: Weighing {
    inquiry.puzzle.objection_to(weighing) is none
      and any one in fitting { one.predicts(weighing) != fitting[0].predicts(weighing) }
  }

  some_fits_first(inquiry, inquiry.steps.size)

  // Weigh one suspect against a third weight, and leave another suspect on the tray.
  weighed = fitting[0]
  left_out = fitting.first_where(it => it.weight != weighed.weight) else return
  third = [0, 1, 2].first_where(it => it != weighed.weight and it != left_out.weight) else return
  weighing = inquiry.puzzle.empty_pans().moving(weighed.weight, :left).moving(third, :right)
  prove inquiry.puzzle.objection_to(weighing) is none

  // The first would tilt the pans, and the other would leave them level.
  prove weighed.predicts(weighing) != left_out.predicts(weighing)
}
