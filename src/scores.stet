// The score. It's counted from the games each time, so there's no total to fall out of step.
import server/backend { User }
import ../share/game { Game }
import ./access
import ./state { State }

pub data Score { odds: Size, evens: Size }

// `unsettled` counts the games that have been reported, and not yet confirmed.
pub data Scoreboard { party_name: state.PartyName, is_over: Bool, score: Score, unsettled: Size }

pub fn tally(games: [Game]) -> Score {
  claim result.odds == games.count(game => game.stage is :won(:odd, _))
  claim result.evens == games.count(game => game.stage is :won(:even, _))

  // No game is worth more than a point.
  claim result.odds + result.evens <= games.size

  var odds: Size = 0, evens: Size = 0
  for game in games {
    match game.winner() {
      some(:odd) => odds += 1
      some(:even) => evens += 1
      none => {}
    }
  }

  Score { odds, evens }
}

export query board(_user: User?, db: State) -> Scoreboard by anyone {
  // Each saved game is counted once, whoever is asking.
  spec saved = db.games.entries().map(((_, game)) => game.stage)
  claim succeeds and result.score.odds == saved.count(stage => stage is :won(:odd, _))
  claim succeeds and result.score.evens == saved.count(stage => stage is :won(:even, _))

  // The page declares a winner once the party is over and nothing is unsettled.
  claim succeeds
    and result.unsettled == saved.count(stage => stage is not :challenged(_) | :won(_, _))

  // A visitor can call this, so it has nothing else in it.
  claim succeeds
    and result == Scoreboard {
      party_name: db.party_name,
      is_over: db.is_over,
      score: result.score,
      unsettled: result.unsettled,
    }

  games = access.games_to_count(db)
  Scoreboard {
    party_name: db.party_name,
    is_over: db.is_over,
    score: tally(games),
    unsettled: games.count(game => game.stage is :reported(_) | :disputed(_, _)),
  }
}
