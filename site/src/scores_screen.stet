// The whole street's afternoon: the score, the latest results, and who has played the most people.
import fields
import icons { Icon }
import extra/data_table { column }
import widgets/relative_time { RelativeTime }
import ../../share/street { HouseNumber }
import ../../src/players
import ../../src/scores
import ../../src/standings { LatestResult, Standing }
import ./join_side { JoinFirst }
import ./layout { Shell }
import ./neighbor_tag { HousePlate, WithGuardian }
import ./tug_of_war { TugOfWar }

view ScoresScreen() at "/scores" in Shell {
  live me = await Server.players.me()
  live board = await Server.scores.board()
  live all = await Server.standings.all()
  live points = @board.score.odds + @board.score.evens

  <title>"Scores"</title>
  <header>
    <h1>{@board.party_name}</h1>
    <a class="button wide-only" href="/big-screen"><Icon name={icons.tv}/>"Big screen"</a>
  </header>
  <TugOfWar board={@board}/>
  if not @me.may_see_roster {
    <JoinFirst/>
    return
  }
  <dl class="stats">
    <div><dt>"Players"</dt><dd>"{@all.ranking.size}"</dd></div>
    <div><dt>"Points scored"</dt><dd>"{@points}"</dd></div>
    <div>
      <dt>
        if @board.is_over { "Left unscored" } else { "Up for grabs" }
      </dt>
      <dd>"{@all.pair_count - @points}"</dd>
    </div>
  </dl>
  <div class="columns">
    <section>
      <h2>"Most neighbors played"</h2>
      <Ranking ranking={@all.ranking}/>
    </section>
    <section>
      <h2>"Latest results"</h2>
      <LatestResults results={@all.latest}/>
    </section>
  </div>
}

pub data RankingRow {
  id: Text,
  name: Text,
  guardian: Text?,
  house: HouseNumber,
  played: Int,
  won: Int,
}

pub RankingRow is fields.Fields

fn RankingRow.new(standing: Standing) -> RankingRow {
  Standing { neighbor, played, won } = standing
  RankingRow {
    id: neighbor.id,
    name: neighbor.name,
    guardian: neighbor.guardian?.name,
    house: neighbor.house,
    played,
    won,
  }
}

view Ranking(ranking: List<Standing>) {
  live columns = [
    column("name", "Player", cell_class: "wrap"),
    column("played", "Played"),
    column("won", "Won"),
  ]
  live rows = ranking.filter(standing => standing.played > 0).map(standing => RankingRow(standing))
  live table = data_table.table(@rows, row => row.id, @columns)

  <data_table.Table
    table={@table}
    label="Most neighbors played"
    empty="Nobody has a result yet."
    cards={false}
  >
    view cell(row, field) {
      match field {
        "name" => <span class="ranked">
          <HousePlate house={row.house}/>
          <span><strong>{row.name}</strong><WithGuardian name={row.guardian}/></span>
        </span>
        else => "{@table.cell_text(row, field)}"
      }
    }
  </data_table.Table>
  if @table.page_count > 1 { <data_table.Footer table={@table}/> }
}

view LatestResults(results: List<LatestResult>) {
  if results.is_empty() {
    <p class="empty">"Results appear here as they're confirmed."</p>
  }
  <ul class="list latest">
    for latest in results key "{latest.winner.id} {latest.loser.id}" {
      <li class={latest.winner.side.name}>
        <span class="point" role="img" aria-label="A point to the {latest.winner.side.team}">
          "+1"
        </span>
        <div>
          <p>
            <strong>{latest.winner.name}</strong>" beat {latest.loser.name} at {latest.lawn_game}"
          </p>
          <small><RelativeTime at={latest.at} is_past={true}/></small>
        </div>
      </li>
    }
  </ul>
}
