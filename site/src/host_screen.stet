// The hosts' desk. For anyone else its query is refused, and they get the error page.
import ../../src/referee { Match }
import ./layout { Shell }
import ./match_card { MatchCard }

view HostScreen() at "/host" in Shell {
  live matches = await Server.referee.matches()

  <title>"Host's desk"</title>
  <h1>"Host's desk"</h1>
  <ToSettle matches={@matches}/>
}

view ToSettle(matches: List<Match>) {
  <MatchList
    title="Disputes"
    matches={matches.filter(listed => listed.game.stage is :disputed(_, _))}
    empty="No disputes. Peace reigns on the street."
  />
  <MatchList
    title="Waiting for the loser"
    matches={matches.filter(listed => listed.game.stage is :reported(_))}
    empty="Every reported win has been answered."
  />
}

view MatchList(title: Str, matches: List<Match>, empty: Str) {
  <div class="stack">
    <h2>"{title} ({matches.size})"</h2>
    if matches.is_empty() { <p class="empty">{empty}</p> }
    <div class="cards roomy">
      for listed in matches key "{listed.odd.id} {listed.even.id}" { <MatchCard listed={listed}/> }
    </div>
  </div>
}
