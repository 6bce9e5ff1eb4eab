// What the two players can do to their game. Each move takes the game as it stands, and returns
// what it becomes. `side` is that of the player who is making the move.
import ../share/game { Confirmer, Game, LawnGame, Objection }
import ../share/street { Side }

pub type Outcome = won | lost

// What a player can say to a game that's still open.
pub type Answer = concede | contest | deny | withdraw

pub table Refusal    | reason: Str {
  already_challenged | "There's already a challenge between you two. Go and play!"
  already_reported   | "You've already reported a win against them, and only the first game counts."
  awaits_answer      | "They've already reported a game with you, and only the first game counts."
  in_dispute         | "Your first game with them is in dispute, and only that one counts."
  already_scored     | "You two have already scored your point. Go and meet someone new!"
  not_your_move      | "You can't do that to this game as it stands."
}

fn why_no_new_game(game: Game, side: Side) -> Refusal {
  match game.stage {
    :challenged(_) => :already_challenged
    :reported(by) => if by == side { :already_reported } else { :awaits_answer }
    :disputed(_, _) => :in_dispute
    :won(_, _) => :already_scored
  }
}

pub fn challenge(current: Game?, side: Side, lawn_game: LawnGame, now: Moment) -> Game {
  claim succeeds == (current is none)
  claim if succeeds { result.is_challenge() }

  if current is some(game) { fail why_no_new_game(game, side) }
  Game { lawn_game, stage: :challenged(side), changed_at: now }
}

// If the other player has just reported a win, this is taken as the answer to that. So two reports
// that cross make one result, or one dispute.
pub fn report(
  current: Game?,
  side: Side,
  lawn_game: LawnGame,
  outcome: Outcome,
  now: Moment,
) -> Game {
  // A first report is always taken, and only one of a loss scores.
  claim if current is none { succeeds }
  claim if succeeds {
    result.winner() == if outcome is :lost { some(side.other()) } else { none }
  }

  // A rematch never changes a result.
  claim if current is some(game) and game.winner() is not none { fails }

  if current is some(game) and not game.is_challenge() {
    if game.stage != :reported(side.other()) { fail why_no_new_game(game, side) }
    return match outcome {
      :won => dispute(game, side, :also_won(lawn_game), now)
      :lost => award(game, side.other(), :loser, now)
    }
  }

  match outcome {
    :won => Game { lawn_game, stage: :reported(side), changed_at: now }
    :lost => Game { lawn_game, stage: :won(side.other(), :loser), changed_at: now }
  }
}

// The page offers just these.
pub fn open_answers(game: Game, side: Side) -> List<Answer> {
  Answer.all.filter(choice => may_answer(game, side, choice))
}

fn may_answer(game: Game, side: Side, choice: Answer) -> Bool {
  match game.stage {
    :challenged(_) => choice is :withdraw
    :reported(by) | :disputed(by, :not_played) if by == side => choice is :withdraw
    :reported(_) => choice is not :withdraw
    :disputed(_, :not_played) => choice is :concede | :contest
    :disputed(_, :also_won(_)) => choice is :concede
    :won(_, _) => false
  }
}

// Returns none if the game is withdrawn, which leaves the two free to play.
pub fn answer(game: Game, side: Side, choice: Answer, now: Moment) -> Game? {
  // The loser can always confirm a report, and no answer wins a player the point.
  claim if game.stage == :reported(side.other()) and choice is :concede {
    succeeds and result is some(next) and next.winner() == some(side.other())
  }

  claim if succeeds and result is some(next) { next.winner() != some(side) }

  if not may_answer(game, side, choice) { fail Refusal.not_your_move }
  match choice {
    :concede => award(game, side.other(), :loser, now)
    :contest => dispute(game, side, :also_won(game.lawn_game), now)
    :deny => dispute(game, side, :not_played, now)
    :withdraw => none
  }
}

fn dispute(game: Game, objector: Side, objection: Objection, now: Moment) -> Game {
  Game { ..game, stage: :disputed(objector.other(), objection), changed_at: now }
}

pub fn award(game: Game, winner: Side, confirmer: Confirmer, now: Moment) -> Game {
  (winners, losers) = (game.lawn_game_won_by(winner), game.lawn_game_won_by(winner.other()))
  Game {
    lawn_game: winners,
    stage: :won(winner, confirmer),
    changed_at: now,
    losers_lawn_game: if losers != winners { losers } else { none },
  }
}
