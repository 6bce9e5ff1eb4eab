// The score. It's counted from the games each time, so there's no total to fall out of step.
import server/backend { User }
import ../share/game { Game }
import ./access
import ./state { State }

pub data Score { odds: Size, evens: Size }

pub fn tally(results: [Game]) -> Score {
  claim result.odds == results.count(game => game.stage is :won(:odd, _))
  claim result.evens == results.count(game => game.stage is :won(:even, _))

  // No game is worth more than a point.
  claim result.odds + result.evens <= results.size

  var odds: Size = 0, evens: Size = 0
  for game in results {
    match game.winner() {
      some(:odd) => odds += 1
      some(:even) => evens += 1
      none => {}
    }
  }

  Score { odds, evens }
}

export query score(_user: User?, db: State) -> Score by anyone { tally(access.results(db)) }
