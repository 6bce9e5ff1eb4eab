// One of the player's own games: where it stands, and what they can do about it.
import calls
import editing { Draft }
import widgets/dialog
import widgets/toasts
import ../../share/game { Game, LawnGame }
import ../../src/games { Answer, Opponent, Outcome }
import ../../src/players { Neighbor }
import ./neighbor_tag { NeighborTag, is_reachable }

pub view GameCard(opponent: Opponent, game: Game) {
  live them = opponent.neighbor
  live decision = calls.deciding_on(game)

  fn answer(choice: Answer) {
    // The question takes time, so what was on the screen is noted before it's asked.
    seen = copy @decision.seen
    if choice is :concede and game.stage is :disputed(_, _) and not await confirm_loss(@them) {
      return
    }

    await Server.games.answer(@them.id, seen, choice)
  }

  <article class="card game" aria-label="Your game with {@them.name}">
    <NeighborTag neighbor={@them}/>
    <p class="story" role="status">{story(@them, game)}</p>
    if game.stage is :won(_, :host) { <p class="muted">"Confirmed by a host"</p> }
    if game.winner() is none {
      <div class="row choices">
        if game.is_challenge() {
          <button on.click={await send_report(@them, game.lawn_game, :won)}>"I won"</button>
          <button on.click={await send_report(@them, game.lawn_game, :lost)}>"I lost"</button>
        }
        for choice in opponent.answers key choice {
          <button
            class.primary={choice is :concede and game.stage is :reported(_)}
            class.ghost={choice is :withdraw}
            on.click={await answer(choice)}
          >
            {answer_label(choice, @them, game)}
          </button>
        }
      </div>
    }
    if game.stage is :disputed(_, _) { <NoteForm opponent={opponent}/> }
  </article>
}

view NoteForm(opponent: Opponent) {
  var draft = Draft.of(opponent.my_note)

  <form
    edits={edit @draft}
    key={opponent.neighbor.id}
    on.submit={
      await Server.games.tell_hosts(opponent.neighbor.id, form)
      toasts.show("The hosts have your note.", kind: :success)
    }
  >
    <label>
      "Tell the hosts what happened"
      <textarea value={edit @draft}></textarea>
    </label>
    <div class="row">
      <small class="muted">"{opponent.neighbor.name} can't read this."</small>
      <button class="end">"Send note"</button>
    </div>
  </form>
}

pub fn send_report(opponent: Neighbor, lawn_game: LawnGame, outcome: Outcome) {
  if outcome is :lost and not await confirm_loss(opponent) { return }
  await Server.games.report(opponent.id, lawn_game, outcome)
}

// A loss scores at once, and only a host can undo it.
fn confirm_loss(winner: Neighbor) -> Bool {
  await dialog.confirm(
    "Did {winner.name} win your first game?",
    detail: "That gives the {winner.side.team} a point, and it's the only one between you two.",
    accept: "Give them the point",
  )
}

pub fn story(them: Neighbor, game: Game) -> Text {
  (name, played) = (them.name, game.lawn_game)
  match game.stage {
    :challenged(by) if by == them.side => "{name} challenges you to {played}!"
    :challenged(_) => "You challenged {name} to {played}. Go and find them!"
    :reported(by) if by == them.side => "{name} says they beat you at {played}. Is that right?"
    :reported(_) if not is_reachable(them) =>
      "You reported a win at {played}. It counts once a host confirms it."
    :reported(_) => "You reported a win at {played}. It counts once {name} or a host confirms it."
    :disputed(_, :also_won(_)) => "You both say you won. A host will settle it."
    :disputed(by, :not_played) if by == them.side =>
      "{name} reported a win at {played}, but you say you haven't played. A host will settle it."
    :disputed(_, :not_played) => "{name} says you two haven't played. A host will settle it."
    :won(by, _) if by == them.side => "{name} beat you at {played}. Point to the {by.team}."
    :won(by, _) => "You beat {name} at {played}. Point to the {by.team}!"
  }
}

fn answer_label(choice: Answer, them: Neighbor, game: Game) -> Text {
  match choice {
    :concede if game.stage is :reported(_) => "Yes, {them.name} won"
    :concede => "Concede"
    :contest => "No, I won"
    :deny => "We haven't played"
    :withdraw if game.is_challenge() => "Call it off"
    :withdraw => "Take it back"
  }
}
