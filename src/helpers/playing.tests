// Plays and settles a scene's games by calling the server, and reads the score.
import calls { ExportCall, Seen }
import server/scenarios { TestClient, anonymous }
import ../../share/game { Game, LawnGame, Stage }
import ../games { Answer, Outcome }
import ../referee { Report, Verdict }
import ../scores { Score }
import ./neighbors { Resident }

pub fn report_game(
  player: Resident,
  opponent: Resident,
  outcome: Outcome,
  at: LawnGame = "Cornhole",
) {
  player.client.send(Server.games.report(opponent.id, at, outcome, player.ward_id))
}

// Scores a point for the winner's side.
pub fn beat(winner: Resident, loser: Resident) { report_game(loser, winner, :lost) }

pub fn answer_game(player: Resident, opponent: Resident, choice: Answer) {
  seen = game_between(player, opponent) else panic("they have no game")
  player.client.send(Server.games.answer(opponent.id, Seen.of(seen), choice, player.ward_id))
}

pub fn start_dispute(reporter: Resident, objector: Resident) {
  report_game(reporter, objector, :won)
  report_game(objector, reporter, :won, at: "Bocce")
}

pub fn deny_and_take_back(reporter: Resident, denier: Resident) {
  report_game(reporter, denier, :won)
  answer_game(denier, reporter, :deny)
  answer_game(reporter, denier, :withdraw)
}

pub type Situation = challenged | reported | denied | contested | confirmed

// Brings the game between these two to that point. `first` is whoever speaks first.
pub fn Situation.arrange(self, first: Resident, second: Resident) {
  match self {
    :challenged => first.client.send(Server.games.challenge(second.id, "Kubb", first.ward_id))
    :confirmed => beat(first, second)
    else => report_game(first, second, :won)
  }

  if self is :denied { answer_game(second, first, :deny) }
  if self is :contested { answer_game(second, first, :contest) }
}

pub fn game_between(player: Resident, opponent: Resident) -> Game? {
  player.client.send(Server.games.opponent(opponent.id, player.ward_id)).game
}

pub fn stage_between(player: Resident, opponent: Resident) -> Stage? {
  game_between(player, opponent)?.stage
}

// Returns the call that rules on their game as it stands now.
pub fn ruling(odd: Resident, even: Resident, verdict: Verdict) -> ExportCall<()> {
  seen = game_between(odd, even) else panic("they have no game")
  Server.referee.rule(odd.id, even.id, Seen.of(seen), verdict)
}

// Every game as it stands now. The page would only send the reports that it can confirm.
pub fn every_game(host: TestClient) -> List<Report> {
  host.send(Server.referee.matches())
    .map(it => Report { odd_id: it.odd.id, even_id: it.even.id, game: it.game })
}

pub fn confirming(host: TestClient) -> ExportCall<Size> {
  Server.referee.confirm_all(every_game(host))
}

pub fn score() -> (Int, Int) {
  Score { odds, evens } = anonymous().send(Server.scores.board()).score
  (odds, evens)
}

pub fn unsettled() -> Int { anonymous().send(Server.scores.board()).unsettled }
