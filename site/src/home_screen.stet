// The screen that a player keeps coming back to.
import ../../src/players
import ./join_side { JoinSideForm }
import ./layout { Shell }

view HomeScreen() at "/" in Shell {
  live me = await Server.players.me()

  if @me.player is some(player) {
    <h1>"{player.name}, you're pulling for the {player.side.team}"</h1>
  } else {
    <JoinSideForm/>
  }
}
