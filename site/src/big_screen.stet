// The score alone, for a television on a porch. It needs no account, so nobody has to leave theirs
// signed in there.
import ../../src/scores
import ./layout { Layout, Wordmark }
import ./tug_of_war { TugOfWar }

view BigScreen() at "/big-screen" in Layout {
  live board = await Server.scores.board()

  task live { await Server.follow_changes() }

  <title>{@board.party_name}</title>
  <main class="big-screen">
    <hgroup>
      <h1><a href="/"><Wordmark/></a></h1>
      <p>{@board.party_name}</p>
    </hgroup>
    <TugOfWar board={@board}/>
    if not @board.is_over {
      <p>"Each pair of neighbors scores only once, so go and play someone new!"</p>
    }
  </main>
}
