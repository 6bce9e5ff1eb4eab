// What a visitor sees: how the contest works, the score so far, and the way in.
import ../../src/scores
import ./layout { Wordmark }
import ./sign_in { SignInForm }
import ./tug_of_war { TugOfWar }

pub view Welcome() {
  live board = Server.scores.board()

  <main class="flow welcome">
    <hgroup class="masthead">
      <h1><Wordmark/></h1>
      <p>{@board?.party_name else ""}</p>
    </hgroup>
    if @board is some(board) { <TugOfWar board={board}/> }
    <div class="columns">
      <HowToPlay/>
      <SignInForm/>
    </div>
  </main>
}

view HowToPlay() {
  <ol class="how-to-play">
    <li><strong>"Your house picks your team. "</strong>"Odd numbers take on even ones."</li>
    <li>
      <strong>"Play anyone across the street, "</strong>"at any lawn game. The loser confirms."
    </li>
    <li><strong>"Each pair scores only once. "</strong>"To win, go and meet more neighbors."</li>
  </ol>
}
