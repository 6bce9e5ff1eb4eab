// One of the player's own games: where it stands, and what they can do about it. Its words and its
// calls both take the ward from its Opponent, so a button acts for the player that it names.
import calls
import editing { Draft }
import widgets/toasts
import ../../share/game { Game }
import ../../src/games { Answer, Opponent }
import ../../src/players { Neighbor }
import ./game_questions { ask_before_answering, send_report }
import ./neighbor_tag { NeighborTag, is_reachable }
import ./voice { Voice }

pub view GameCard(opponent: Opponent, game: Game, is_over: Bool) {
  live them = opponent.neighbor
  live voice = Voice(opponent.ward)
  live decision = calls.deciding_on(game)
  live is_sending = Server.games.answer.pending_for(@them.id) is not none

  // Calling off a challenge takes one tap, so `decision` stops it if the game has changed on the
  // screen, perhaps unnoticed. Any other answer has a question, which gives them a second look. It
  // sends the game as it was at the tap, so that only a change after that is refused.
  fn answer(choice: Answer) {
    seen = copy @decision.seen
    if seen.value.is_challenge() {
      await Server.games.answer(@them.id, seen, choice, opponent.ward?.id)
    } else {
      ask_before_answering(opponent, game, choice, is_over)
    }
  }

  <article class="card game" aria-label="{@voice.whose_capitalized} game with {@them.name}">
    <NeighborTag neighbor={@them}/>
    <p class="story" role="status">{story(@voice, @them, game)}</p>
    if game.stage is :won(_, :host) { <p class="muted">"Confirmed by a host"</p> }
    if game.winner() is none {
      <div class="row choices">
        if game.is_challenge() {
          <button on.click={await send_report(opponent, game.lawn_game, :won)}>
            "{@voice.speaker} won"
          </button>
          <button on.click={await send_report(opponent, game.lawn_game, :lost)}>
            "{@voice.speaker} lost"
          </button>
        }
        for choice in opponent.answers key choice {
          <button
            class.primary={choice is :concede and game.stage is :reported(_)}
            class.ghost={choice is :withdraw}
            disabled={@is_sending}
            on.click={await answer(choice)}
          >
            {answer_label(choice, @voice, @them, game)}
          </button>
        }
      </div>
    }
    if game.stage is :disputed(_, _) { <NoteForm opponent={opponent}/> }
  </article>
}

view NoteForm(opponent: Opponent) {
  var draft = Draft.of(opponent.my_note)

  <form
    edits={edit @draft}
    key={meeting_key(opponent)}
    on.submit={
      await Server.games.tell_hosts(opponent.neighbor.id, form, ward_id: opponent.ward?.id)
      toasts.show("The hosts have your note.", kind: :success)
    }
  >
    <label>
      "Tell the hosts what happened"
      <textarea value={edit @draft}></textarea>
    </label>
    <div class="row">
      <small class="muted">"{opponent.neighbor.name} can't read this."</small>
      <button class="end">"Send note"</button>
    </div>
  </form>
}

fn story(voice: Voice, them: Neighbor, game: Game) -> Text {
  Voice { subject, object, .. } = voice
  (name, played) = (them.name, game.lawn_game)
  match game.stage {
    :challenged(by) if by == them.side => "{name} challenges {object} to {played}!"
    :challenged(_) => "{subject} challenged {name} to {played}. Go and find them!"
    :reported(by) if by == them.side => "{name} says they beat {object} at {played}. Is that right?"
    :reported(_) if not is_reachable(them) =>
      "{subject} reported a win at {played}. It counts once a host confirms it."
    :reported(_) =>
      "{subject} reported a win at {played}. It counts once {name} or a host confirms it."
    :disputed(_, :also_won(_)) => {
      both_say = voice.either("You both say you", "{subject} and {name} both say they")
      "{both_say} won. A host will settle it."
    }
    :disputed(by, :not_played) if by == them.side => {
      say = voice.either("you say you", "{subject} says they")
      "{name} reported a win at {played}, but {say} haven't played. A host will settle it."
    }
    :disputed(_, :not_played) => {
      pair = voice.either("you two", "they and {object}")
      "{name} says {pair} haven't played. A host will settle it."
    }
    :won(by, _) if by == them.side => "{name} beat {object} at {played}. Point to the {by.team}."
    :won(by, _) => "{subject} beat {name} at {played}. Point to the {by.team}!"
  }
}

fn answer_label(choice: Answer, voice: Voice, them: Neighbor, game: Game) -> Text {
  match choice {
    :concede if game.stage is :reported(_) => "Yes, {them.name} won"
    :concede => "Concede"
    :contest => "No, {voice.speaker} won"
    :deny => voice.either("We haven't played", "They haven't played")
    :withdraw if game.is_challenge() => "Call it off"
    :withdraw => "Take it back"
  }
}

// A card or a form has this key, so that it starts over when the user switches to another player.
pub fn meeting_key(opponent: Opponent) -> Text {
  "{opponent.neighbor.id} {opponent.ward?.id else ""}"
}
