// The hosts' desk. For anyone else its query is refused, and they get the error page.
import icons { Icon }
import widgets/tabs
import ../../src/players
import ../../src/referee { Match }
import ../../src/scores
import ./all_games { AllGames }
import ./confirm_all { ConfirmAll }
import ./layout { Shell }
import ./match_card { MatchCard, key_of }
import ./party_controls { PartyControls }
import ./record_game { RecordGameDialog }
import ./roster_table { RosterTable }

table Tab | label: Str {
  settle  | "To settle"
  games   | "All games"
  roster  | "Roster"
  party   | "Party"
}

view HostScreen(edit tab: Tab = :settle) at "/host" in Shell {
  live matches = await Server.referee.matches()
  live roster = await Server.players.roster()
  live board = await Server.scores.board()
  var is_recording = false

  <title>"Host's desk"</title>
  <header>
    <h1>"Host's desk"</h1>
    if not @board.is_over {
      <button on.click={@is_recording = true}><Icon name={icons.plus}/>"Record a game"</button>
    }
  </header>
  <tabs.Tabs
    id="desk"
    aria-label="Host's desk"
    items={Tab.all}
    selected={@tab}
    on.select={@tab = value}
  >
    view label(shown) { {shown.label} }
  </tabs.Tabs>
  <tabs.Panel id="desk" class="stack">
    match @tab {
      :settle => <ToSettle matches={@matches} is_over={@board.is_over}/>
      :games => <AllGames matches={@matches} is_over={@board.is_over}/>
      :roster => <RosterTable everyone={@roster}/>
      :party => <PartyControls board={@board}/>
    }
  </tabs.Panel>
  if @is_recording {
    <RecordGameDialog roster={@roster} on.close={@is_recording = false}/>
  }
}

view ToSettle(matches: List<Match>, is_over: Bool) {
  live waiting = matches.filter(listed => listed.game.stage is :reported(_))

  <MatchList
    title="Disputes"
    matches={matches.filter(listed => listed.game.stage is :disputed(_, _))}
    is_over={is_over}
    empty="No disputes. Peace reigns on the street."
  />
  <MatchList
    title="Waiting for the loser"
    matches={@waiting}
    is_over={is_over}
    empty="Every reported win has been answered."
  >
    <ConfirmAll waiting={@waiting}/>
  </MatchList>
}

// Any children go beside the title.
view MatchList(
  title: Str,
  matches: List<Match>,
  is_over: Bool,
  empty: Str,
  children: view() = view() {},
) {
  <div class="stack">
    <div class="row">
      <h2>"{title} ({matches.size})"</h2>
      children()
    </div>
    if matches.is_empty() { <p class="empty">{empty}</p> }
    <div class="cards roomy">
      for listed in matches key key_of(listed) { <MatchCard listed={listed} is_over={is_over}/> }
    </div>
  </div>
}
