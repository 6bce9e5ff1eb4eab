// One neighbor from across the street: a form to start a game with them, and then that game.
import icons { Icon }
import ../../share/game { LawnGame }
import ../../src/games { Opponent }
import ../../src/household
import ../../src/scores
import ./game_card { GameCard, meeting_key }
import ./game_questions { send_report }
import ./lawn_game_field { LawnGameField }
import ./layout { Shell }
import ./neighbor_tag { NeighborTag, is_reachable }
import ./playing_as { PlayingAs, link_for }
import ./voice { Voice }

view OpponentScreen(id: Text, edit ward: Text?) at "/street/{id}" in Shell {
  live opponent = await Server.games.opponent(id, @ward)
  live members = await Server.household.members()
  live board = await Server.scores.board()
  live heading = "{Voice(@opponent.ward).subject} against {@opponent.neighbor.name}"

  <title>{@heading}</title>
  <PlayingAs members={@members} ward={@opponent.ward} on.switch={@ward = value}>
    <div class="stack single" key={meeting_key(@opponent)}>
      <h1>{@heading}</h1>
      if @opponent.game is some(game) {
        <GameCard opponent={@opponent} game={game} is_over={@board.is_over}/>
      } else if @board.is_over {
        <p class="empty">"The final whistle has gone. Play for fun, and say hello anyway!"</p>
      } else {
        <NewGameForm opponent={@opponent}/>
      }
      <a class="button ghost" href={link_for(@opponent.ward?.id, "/")}>
        <Icon name={icons.arrow_left}/>"Find another opponent"
      </a>
    </div>
  </PlayingAs>
}

type Step = challenge | won | lost

view NewGameForm(opponent: Opponent) {
  live them = opponent.neighbor
  live voice = Voice(opponent.ward)

  fn start(lawn_game: LawnGame, step: Step) {
    match step {
      :challenge => await Server.games.challenge(@them.id, lawn_game, opponent.ward?.id)
      :won => await send_report(opponent, lawn_game, :won)
      :lost => await send_report(opponent, lawn_game, :lost)
    }
  }

  // allow(unchecked-edit): This starts a game, and its field never holds a saved value.
  <form class="card" on.submit={await start(form)}>
    <NeighborTag neighbor={@them}/>
    <LawnGameField/>
    if @them.is_on_break {
      <p class="alert">"{@them.name} is taking a break, so save your challenge for later."</p>
    } else if not is_reachable(@them) {
      <p class="alert">"{@them.name} has no phone, so challenge them in person."</p>
    }
    // Enter presses a form's first button. So this one is always drawn, or that would be "I won".
    <div class="row choices">
      <button
        class="primary"
        name="step"
        value="challenge"
        disabled={@them.is_on_break or not is_reachable(@them)}
      >
        <Icon name={icons.swords}/>
        "Send a challenge"
      </button>
    </div>
    <p class="muted">"Already played? Only your first game together counts."</p>
    <div class="row choices">
      <button name="step" value="won">"{@voice.speaker} won"</button>
      <button name="step" value="lost">"{@voice.speaker} lost"</button>
    </div>
  </form>
}
