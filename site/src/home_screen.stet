// The screen that a player keeps coming back to.
import icons { Icon }
import ../../share/game { Game }
import ../../share/street { Side }
import ../../src/afternoon { Afternoon, Suggestion }
import ../../src/games { Opponent }
import ../../src/household
import ../../src/players { Neighbor }
import ../../src/scores
import ./game_card { GameCard, meeting_key }
import ./household_list { HouseholdList }
import ./join_side { JoinSideForm }
import ./layout { Shell }
import ./neighbor_tag { NeighborTag }
import ./playing_as { PlayingAs, as_ward, link_for }
import ./tug_of_war { TugOfWar }
import ./voice { Voice }

view HomeScreen(edit ward: Text?) at "/" in Shell {
  live me = await Server.players.me()
  live board = await Server.scores.board()
  live mine = await Server.afternoon.mine(@ward)
  live members = await Server.household.members()
  live voice = Voice(as_ward(@mine.player))

  <TugOfWar board={@board}/>
  if @mine.player is some(player) {
    <PlayingAs members={@members} ward={as_ward(player)} on.switch={@ward = value}>
      <Greeting voice={@voice} player={player} opponents={@mine.opponents}/>
      if player.is_on_break { <BreakNotice voice={@voice} player_id={player.id}/> }
      <OpenGames voice={@voice} opponents={@mine.opponents} is_over={@board.is_over}/>
      if not @board.is_over {
        <Suggestions voice={@voice} player={player} mine={@mine}/>
      }
      <Results voice={@voice} opponents={@mine.opponents}/>
    </PlayingAs>
    <HouseholdList members={@members}/>
  } else {
    if @me.is_host {
      <p class="alert single">
        <span>
          "You can run things from "
          <a href="/host">"the host's desk"</a>
          " without joining a side."
        </span>
      </p>
    }
    <JoinSideForm name={@me.name}/>
  }
}

view BreakNotice(voice: Voice, player_id: Text) {
  <p class="alert row">
    {voice.either(
      "You're taking a break, so nobody is being sent your way.",
      "{voice.subject} is taking a break, so nobody is being sent their way.",
    )}
    <button class="end" on.click={await Server.players.set_on_break(player_id, false)}>
      {voice.either("I'm back", "They're back")}
    </button>
  </p>
}

view Greeting(voice: Voice, player: Neighbor, opponents: List<Opponent>) {
  live played = opponents.count(opponent => winner(opponent) is not none)
  live wins = opponents.count(opponent => winner(opponent) == player.side)
  live is_pulling = voice.either("{player.name}, you're pulling", "{player.name} is pulling")

  <hgroup class={player.side.name}>
    <h1>
      "{@is_pulling} for the " <span class="team-name">{player.side.team}</span>
    </h1>
    if not opponents.is_empty() {
      everyone = opponents.size.with_noun("neighbor", "neighbors")
      <p>
        "{voice.subject_has} played {@played} of {everyone} across the street, and won {@wins}."
      </p>
    }
  </hgroup>
}

fn winner(opponent: Opponent) -> Side? { (try opponent.game).winner() }

// The oldest come first, so that a new one doesn't move a button from under someone's thumb.
view OpenGames(voice: Voice, opponents: List<Opponent>, is_over: Bool) {
  live open = games_in(opponents).filter(((_, game)) => game.winner() is none)

  if not @open.is_empty() {
    <section>
      <h2>"{voice.whose_capitalized} open games"</h2>
      <div class="cards">
        for (opponent, game) in @open key meeting_key(opponent) {
          <GameCard opponent={opponent} game={game} is_over={is_over}/>
        }
      </div>
    </section>
  }
}

// Each game with its opponent, oldest first.
fn games_in(opponents: [Opponent]) -> List<(Opponent, Game)> {
  opponents
    .filter_map(opponent => some((copy opponent, try copy opponent.game)))
    .sorted_by(((_, game)) => game.changed_at)
}

view Suggestions(voice: Voice, player: Neighbor, mine: Afternoon) {
  <section>
    <header>
      <h2>"Who to play next"</h2>
      <a href={link_for(voice.ward_id, "/street")}>"Played someone else?"</a>
    </header>
    if mine.opponents.is_empty() {
      <p class="empty">
        "Nobody has joined the {player.side.other().team} yet. Go and knock on a door!"
      </p>
    } else if mine.suggestions.is_empty() {
      <p class="empty">
        "{voice.subject_has} met everyone who's out to play. Look again when more arrive."
      </p>
    } else {
      <ul class="cards">
        for suggestion in mine.suggestions key suggestion.neighbor.id {
          <SuggestionCard suggestion={suggestion} ward_id={voice.ward_id}/>
        }
      </ul>
    }
  </section>
}

view SuggestionCard(suggestion: Suggestion, ward_id: Text?) {
  live them = suggestion.neighbor

  <li class="card suggestion {@them.side.name}">
    <NeighborTag neighbor={@them}/>
    <div class="row">
      if suggestion.game_count == 0 {
        <span class="badge warning">"Hasn't played yet"</span>
      } else {
        <span class="badge">"{suggestion.game_count.with_noun("game", "games")} so far"</span>
      }
      <a
        class="button primary end"
        href={link_for(ward_id, "/street/{@them.id}")}
        aria-label="Play {@them.name}"
      >
        "Play"
        <Icon name={icons.arrow_right}/>
      </a>
    </div>
  </li>
}

view Results(voice: Voice, opponents: List<Opponent>) {
  live finished = games_in(opponents).filter(((_, game)) => game.winner() is not none).reversed()

  if not @finished.is_empty() {
    <section>
      <h2>"{voice.whose_capitalized} results"</h2>
      <ul class="list results">
        for (opponent, game) in @finished key opponent.neighbor.id {
          <li>
            <NeighborTag neighbor={opponent.neighbor} detail={game.lawn_game}/>
            if game.winner() == opponent.neighbor.side {
              <span class="badge">"{voice.subject} lost"</span>
            } else {
              <span class="badge success">"{voice.subject} won"</span>
            }
          </li>
        }
      </ul>
    </section>
  }
}
