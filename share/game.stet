// The one game between two neighbors, and how far it has got.
import json { Json }
import ./street { Side }

// What they played, such as cornhole.
pub type LawnGame = Text
  where not it.is_blank() and it.char_count() <= 40, "Name the game, in up to 40 characters."

// What the other player has said against a reported win.
pub type Objection = also_won(lawn_game: LawnGame) | not_played

pub type Confirmer = loser | host

// The two players are on opposite sides, so a Side is enough to say which of them is meant.
pub type Stage =
  | challenged(by: Side)
  | reported(by: Side)  // That side says that it won.
  | disputed(reporter: Side, objection: Objection)
  | won(by: Side, confirmer: Confirmer)

pub data Game {
  lawn_game: LawnGame,
  stage: Stage,
  changed_at: Moment,

  // Once there's a winner, what the loser's win would be at if a host corrected the result. It's
  // none if that's the same lawn game.
  losers_lawn_game: LawnGame? = none,
}

// Whoever may see a game is sent all of it, so keep anything private in another table.
pub Game is Json

// The side that gets this game's point, if it has been confirmed.
pub fn Game.winner(self) -> Side? {
  if @stage is :won(side, _) { side } else { none }
}

pub fn Game.is_challenge(self) -> Bool { @stage is :challenged(_) }

// When both claim the win, they may be talking about different games.
pub fn Game.lawn_game_won_by(self, side: Side) -> LawnGame {
  match @stage {
    :disputed(reporter, :also_won(theirs)) if side != reporter => theirs
    :won(winner, _) if side != winner => @losers_lawn_game else @lawn_game
    else => @lawn_game
  }
}

// What a host is told before they give a point that follows a denial.
pub fn denial_warning(denier_name: Str) -> Text { "{denier_name} denied an earlier report" }

// The code of the refusal that tells them so.
pub const denied_before_code = "denied_before"
