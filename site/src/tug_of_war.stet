// The score, drawn as a tug of war. The Odds pull to the left, and the Evens to the right.
import ../../share/rope { flag_offset }
import ../../share/street { Side }
import ../../src/scores { Score, Scoreboard }

pub view TugOfWar(board: Scoreboard) {
  live score = board.score

  <figure class="tug">
    <figcaption>
      <TeamScore side={:odd} points={@score.odds}/>
      <p class="lead" role="status">{headline(board)}</p>
      <TeamScore side={:even} points={@score.evens}/>
    </figcaption>
    <svg viewBox="-400 0 800 190" preserveAspectRatio="xMidYMax slice" aria-hidden="true">
      <Scenery/>
      <g class="contest" transform="translate({flag_offset(@score.odds, @score.evens)})">
        <path class="rope" d="M-300 168 Q-285 118 -255 118 H255 Q285 118 300 168"/>
        <path class="flag" d="M-13 114 H13 L0 152 Z"/>
        <g class="odd"><Team/></g>
        <g class="even" transform="scale(-1 1)"><Team/></g>
      </g>
    </svg>
  </figure>
}

fn headline(board: Scoreboard) -> Text {
  Score { odds, evens } = board.score
  (leader, gap) = (if odds > evens { Side.odd } else { Side.even }, (odds - evens).abs())
  if board.is_over {
    if board.unsettled > 0 {
      return "Time's up! {board.unsettled.with_noun("game", "games")} to settle"
    }

    return if gap == 0 { "It's a tie!" } else { "{leader.team} win by {gap}!" }
  }

  if gap > 0 { return "{leader.team} lead by {gap}" }
  if odds == 0 { "Take the strain!" } else { "Dead even" }
}

view TeamScore(side: Side, points: Int) {
  <p class="team-score {side.name}"><span>"{side.team} "</span><strong>"{points}"</strong></p>
}

view Scenery() {
  <g class="odd"><Houses/></g>
  <g class="even" transform="scale(-1 1)"><Houses/></g>
  <rect class="lawn" x="-400" y="132" width="800" height="58"/>
  <path class="chalk" d="M0 134 V190"/>
}

view Houses() {
  for x in [-392, -296, -200] {
    <g transform="translate({x} 132)">
      <path class="house" d="M6 0 V-62 H0 L42 -100 L84 -62 H78 V0 Z"/>
      <path class="windows" d="M18 -56 h16 v16 h-16 Z M50 -56 h16 v16 h-16 Z M34 0 v-28 h16 v28 Z"/>
    </g>
  }
}

// Three people who lean back on the rope, facing right.
view Team() {
  for x in [-225, -160, -95] {
    <g transform="translate({x} 168)">
      <g class="puller">
        <path class="legs" d="M16 0 L-12 -34 L-4 -18 L-14 0"/>
        <path class="shirt" d="M-14 -38 L-26 -64"/>
        <path class="arm" d="M-24 -62 L-6 -50 L12 -50"/>
        <circle class="head" cx="-34" cy="-85" r="12"/>
        <path class="cap" d="M-46 -86 a12 12 0 0 1 23 -6 l9 -1 l1 4 Z"/>
      </g>
    </g>
  }
}
