// The screen that a player keeps coming back to.
import ../../src/players
import ../../src/scores
import ./join_side { JoinSideForm }
import ./layout { Shell }
import ./tug_of_war { TugOfWar }

view HomeScreen() at "/" in Shell {
  live me = await Server.players.me()
  live score = await Server.scores.score()

  <TugOfWar score={@score}/>
  if @me.player is some(player) {
    <h1>"{player.name}, you're pulling for the {player.side.team}"</h1>
  } else {
    <JoinSideForm/>
  }
}
