// One of the player's own games: where it stands, and what they can do about it. Its words and its
// calls both take the ward from its Opponent, so a button acts for the player that it names.
import calls { Seen }
import editing { Draft }
import widgets/dialog
import widgets/toasts
import ../../share/game { Game, LawnGame }
import ../../src/games { Answer, Opponent, Outcome }
import ./neighbor_tag { NeighborTag, is_reachable }

// An answer that has yet to be accepted, with what was on the screen when it was tapped.
data Tap { opponent: Opponent, game: Game, choice: Answer, is_over: Bool }

var tapped: Tap? = none

// A card's own question would go with the card, if the report were taken back in the meantime. This
// one stays until it's answered, and the server then says what has changed.
task hear_taps {
  restart on @tapped

  if @tapped is some(tap) { ask_and_answer(tap) }
}

action ask_and_answer(tap: Tap) {
  overlap if running

  @tapped = none
  Tap { opponent, game, choice, is_over } = tap
  if await confirm_answer(choice, opponent, is_over) {
    // allow(unchecked-edit): They've just been asked about this, so only a later change matters.
    await Server.games.answer(opponent.neighbor.id, Seen.of(game), choice, opponent.ward?.id)
  }
}

pub view GameCard(opponent: Opponent, game: Game, is_over: Bool) {
  live them = opponent.neighbor
  live whose = opponent.ward.map(ward => "{ward.name}'s") else "Your"
  live decision = calls.deciding_on(game)
  live is_sending = Server.games.answer.pending_for(@them.id) is not none

  fn answer(choice: Answer) {
    seen = copy @decision.seen
    if seen.value.is_challenge() {
      await Server.games.answer(@them.id, seen, choice, opponent.ward?.id)
    } else {
      @tapped = Tap { opponent, game, choice, is_over }
    }
  }

  <article class="card game" aria-label="{@whose} game with {@them.name}">
    <NeighborTag neighbor={@them}/>
    <p class="story" role="status">{story(opponent, game)}</p>
    if game.stage is :won(_, :host) { <p class="muted">"Confirmed by a host"</p> }
    if game.winner() is none {
      <div class="row choices">
        if game.is_challenge() {
          <button on.click={await send_report(opponent, game.lawn_game, :won)}>
            "{opponent.ward?.name else "I"} won"
          </button>
          <button on.click={await send_report(opponent, game.lawn_game, :lost)}>
            "{opponent.ward?.name else "I"} lost"
          </button>
        }
        for choice in opponent.answers key choice {
          <button
            class.primary={choice is :concede and game.stage is :reported(_)}
            class.ghost={choice is :withdraw}
            disabled={@is_sending}
            on.click={await answer(choice)}
          >
            {answer_label(choice, opponent, game)}
          </button>
        }
      </div>
    }
    if game.stage is :disputed(_, _) { <NoteForm opponent={opponent}/> }
  </article>
}

view NoteForm(opponent: Opponent) {
  var draft = Draft.of(opponent.my_note)

  <form
    edits={edit @draft}
    key={meeting_key(opponent)}
    on.submit={
      await Server.games.tell_hosts(opponent.neighbor.id, form, ward_id: opponent.ward?.id)
      toasts.show("The hosts have your note.", kind: :success)
    }
  >
    <label>
      "Tell the hosts what happened"
      <textarea value={edit @draft}></textarea>
    </label>
    <div class="row">
      <small class="muted">"{opponent.neighbor.name} can't read this."</small>
      <button class="end">"Send note"</button>
    </div>
  </form>
}

pub fn send_report(opponent: Opponent, lawn_game: LawnGame, outcome: Outcome) {
  (id, ward_id) = (copy opponent.neighbor.id, copy opponent.ward?.id)
  if outcome is :lost and not await confirm_loss(opponent) { return }
  await Server.games.report(id, lawn_game, outcome, ward_id)
}

// A card can move under someone's finger, so each question says whose game it's about.
fn confirm_answer(choice: Answer, opponent: Opponent, is_over: Bool) -> Bool {
  (name, me) = (opponent.neighbor.name, opponent.ward?.name else "you")
  whose = opponent.ward.map(ward => "{ward.name}'s") else "your"
  dispute = "That puts the game in dispute, and it scores nothing until it's settled."
  match choice {
    :concede => await confirm_loss(opponent)
    :contest =>
      await dialog.confirm("Did {me} beat {name}?", detail: dispute, accept: "Claim the win")
    :deny => await dialog.confirm(
      "Tell {name} that they haven't played {me}?",
      detail: dispute,
      accept: "Deny the report",
    )
    :withdraw => await dialog.confirm(
      "Take back {whose} win over {name}?",
      detail: if is_over {
        "The final whistle has gone, so this win can't be reported again unless play is resumed."
      } else {
        "It can be reported again until the whistle."
      },
      accept: "Yes, take it back",
      is_destructive: true,
    )
  }
}

// A loss scores at once, and only a host can undo it.
fn confirm_loss(opponent: Opponent) -> Bool {
  winner = opponent.neighbor
  (first_game, pair) = match opponent.ward {
    some(ward) => ("their first game with {ward.name}", "those two")
    none => ("your first game", "you two")
  }

  await dialog.confirm(
    "Did {winner.name} win {first_game}?",
    detail: "That gives the {winner.side.team} a point, and it's the only one between {pair}.",
    accept: "Give them the point",
  )
}

fn story(opponent: Opponent, game: Game) -> Text {
  Opponent { neighbor: them, ward, .. } = opponent
  (name, played) = (them.name, game.lawn_game)
  (subject, object) = (ward?.name else "You", ward?.name else "you")
  (pair, say) = if ward is none {
    ("you two", "you say you")
  } else {
    ("they and {object}", "{object} says they")
  }

  match game.stage {
    :challenged(by) if by == them.side => "{name} challenges {object} to {played}!"
    :challenged(_) => "{subject} challenged {name} to {played}. Go and find them!"
    :reported(by) if by == them.side => "{name} says they beat {object} at {played}. Is that right?"
    :reported(_) if not is_reachable(them) =>
      "{subject} reported a win at {played}. It counts once a host confirms it."
    :reported(_) =>
      "{subject} reported a win at {played}. It counts once {name} or a host confirms it."
    :disputed(_, :also_won(_)) if ward is none => "You both say you won. A host will settle it."
    :disputed(_, :also_won(_)) => "{subject} and {name} both say they won. A host will settle it."
    :disputed(by, :not_played) if by == them.side =>
      "{name} reported a win at {played}, but {say} haven't played. A host will settle it."
    :disputed(_, :not_played) => "{name} says {pair} haven't played. A host will settle it."
    :won(by, _) if by == them.side => "{name} beat {object} at {played}. Point to the {by.team}."
    :won(by, _) => "{subject} beat {name} at {played}. Point to the {by.team}!"
  }
}

fn answer_label(choice: Answer, opponent: Opponent, game: Game) -> Text {
  match choice {
    :concede if game.stage is :reported(_) => "Yes, {opponent.neighbor.name} won"
    :concede => "Concede"
    :contest => "No, {opponent.ward?.name else "I"} won"
    :deny => if opponent.ward is none { "We haven't played" } else { "They haven't played" }
    :withdraw if game.is_challenge() => "Call it off"
    :withdraw => "Take it back"
  }
}

// A card or a form has this key, so that it starts over when the user switches to another player.
pub fn meeting_key(opponent: Opponent) -> Text {
  "{opponent.neighbor.id} {opponent.ward?.id else ""}"
}
