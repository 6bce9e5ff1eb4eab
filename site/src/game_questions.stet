// The questions that a player is asked before an answer or a loss is sent. Their words and their
// calls both take the ward from one Opponent, so a call is for the player that its question names.
import calls { Seen }
import widgets/dialog
import ../../share/game { Game, LawnGame }
import ../../src/games { Answer, Opponent, Outcome }
import ./voice { Voice }

// An answer that has yet to be accepted, with what was on the screen when it was tapped.
data Tap { opponent: Opponent, game: Game, choice: Answer, is_over: Bool }

var tapped: Tap? = none

// Asks about this answer, and sends it if they accept.
pub fn ask_before_answering(opponent: Opponent, game: Game, choice: Answer, is_over: Bool) {
  @tapped = Tap { opponent, game, choice, is_over }
}

// A card's own question would go with the card, if the report were taken back in the meantime. This
// one stays until it's answered, and the server then says what has changed.
task hear_taps {
  restart on @tapped

  if @tapped is some(tap) { ask_and_answer(tap) }
}

action ask_and_answer(tap: Tap) {
  overlap if running

  @tapped = none
  Tap { opponent, game, choice, is_over } = tap
  if await confirm_answer(choice, opponent, is_over) {
    // allow(unchecked-edit): They've just been asked about this, so only a later change matters.
    await Server.games.answer(opponent.neighbor.id, Seen.of(game), choice, opponent.ward?.id)
  }
}

pub fn send_report(opponent: Opponent, lawn_game: LawnGame, outcome: Outcome) {
  (id, ward_id) = (copy opponent.neighbor.id, copy opponent.ward?.id)
  if outcome is :lost and not await confirm_loss(opponent) { return }
  await Server.games.report(id, lawn_game, outcome, ward_id)
}

// A card can move under someone's finger, so each question says whose game it's about.
fn confirm_answer(choice: Answer, opponent: Opponent, is_over: Bool) -> Bool {
  Voice { object: me, whose, .. } = Voice(opponent.ward)
  name = opponent.neighbor.name
  dispute = "That puts the game in dispute, and it scores nothing until it's settled."
  match choice {
    :concede => await confirm_loss(opponent)
    :contest =>
      await dialog.confirm("Did {me} beat {name}?", detail: dispute, accept: "Claim the win")
    :deny => await dialog.confirm(
      "Tell {name} that they haven't played {me}?",
      detail: dispute,
      accept: "Deny the report",
    )
    :withdraw => await dialog.confirm(
      "Take back {whose} win over {name}?",
      detail: if is_over {
        "The final whistle has gone, so this win can't be reported again unless play is resumed."
      } else {
        "It can be reported again until the whistle."
      },
      accept: "Yes, take it back",
      is_destructive: true,
    )
  }
}

// A loss scores at once, and only a host can undo it.
fn confirm_loss(opponent: Opponent) -> Bool {
  (voice, winner) = (Voice(opponent.ward), opponent.neighbor)
  first_game = voice.either("your first game", "their first game with {voice.object}")
  pair = voice.either("you two", "those two")
  await dialog.confirm(
    "Did {winner.name} win {first_game}?",
    detail: "That gives the {winner.side.team} a point, and it's the only one between {pair}.",
    accept: "Give them the point",
  )
}
