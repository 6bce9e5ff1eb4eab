// Who has played the most neighbors, and the latest results. Only confirmed games count here.
import server/backend { User }
import ../share/street { Side }
import ./access { Result }
import ./players { Neighbor }
import ./state { State }

pub data Standing { neighbor: Neighbor, played: Int = 0, won: Int = 0 }
pub data LatestResult { winner: Neighbor, loser: Neighbor, lawn_game: Text, at: Moment }

// `pair_count` is how many games there could be, if everyone played everyone across the street.
pub data Standings { ranking: List<Standing>, latest: List<LatestResult>, pair_count: Int }

const latest_count = 8

export query all(user: User, db: State) -> Standings {
  everyone = players.roster(user, db)
  results = access.results(db, user)
  Standings {
    ranking: rank(everyone, results),
    latest: latest(db, results),
    pair_count: count_on(everyone, :odd) * count_on(everyone, :even),
  }
}

fn count_on(everyone: [Neighbor], side: Side) -> Int {
  everyone.count(player => player.side == side)
}

// The party is for meeting people, so games played rank above games won.
fn rank(everyone: [Neighbor], results: [Result]) -> List<Standing> {
  var by_id = Map.of(everyone, player => (copy player.id, Standing { neighbor: player }))
  for outcome in results {
    if edit by_id.get(outcome.loser_id) is some(loser) { loser.played += 1 }
    if edit by_id.get(outcome.winner_id) is some(winner) {
      winner.played += 1
      winner.won += 1
    }
  }

  by_id.values().sorted_by(standing => (-standing.played, -standing.won))
}

fn latest(db: State, results: [Result]) -> List<LatestResult> {
  var newest = results.sorted_by(outcome => outcome.at).reversed()
  newest.truncate(latest_count)
  newest.map(outcome => LatestResult {
    winner: players.neighbor(db, outcome.winner_id),
    loser: players.neighbor(db, outcome.loser_id),
    lawn_game: outcome.lawn_game,
    at: outcome.at,
  })
}
