// Whole afternoons of made-up play, against the real server.
import random
import server/scenarios { TestClient }
import ../share/street { Side }
import ./account { signed_in }
import ./games { answer_game, game_between, report_game }
import ./main { play }
import ./players { Resident, resident }
import ./referee { ruling, score }

type Deed =
  | challenge
  | say_won
  | say_lost
  | concede
  | contest
  | deny
  | withdraw
  | host_awards
  | host_throws_out

// Returns whether the server took it.
fn attempt(deed: Deed, host: TestClient, player: Resident, opponent: Resident, side: Side) -> Bool {
  (odd, even) = if side is :odd { (player, opponent) } else { (opponent, player) }
  needs_game = deed is not :challenge | :say_won | :say_lost
  {
    if needs_game and game_between(player, opponent) is none { return false }
    match deed {
      :challenge => player.client.send(Server.games.challenge(opponent.id, "Kubb"))
      :say_won => report_game(player, opponent, :won)
      :say_lost => report_game(player, opponent, :lost)
      :concede => answer_game(player, opponent, :concede)
      :contest => answer_game(player, opponent, :contest)
      :deny => answer_game(player, opponent, :deny)
      :withdraw => answer_game(player, opponent, :withdraw)
      :host_awards => host.send(ruling(odd, even, :point_to(side)))
      :host_throws_out => host.send(ruling(odd, even, :throw_out))
    }
  } catch refusal {
    expect refusal.kind is :invalid | :forbidden
    return false
  }

  true
}

// The scorekeeper knows nothing of stages. A pair's point goes to whoever the other first admits
// losing to, or to whomever the host last named.
test "the score is always what a scorekeeper with a pencil would have" (seed: u32) with scenarios {
  set_time_limit(2m)
  play(() => {
    host = signed_in("admin")

    // Players 0 and 2 live on the odd side, and 1 and 3 on the even one.
    street = [resident("Ann", 1), resident("Bo", 2), resident("Cy", 3), resident("Di", 4)]
    var winners = Map<(Int, Int), Int>(), dice = random.new(seed)
    for _ in 0..120 {
      (player, opponent, deed) = (dice.below(4), dice.below(4), Deed.all[dice.below(Deed.all.size)])
      side = if player % 2 == 0 { Side.odd } else { Side.even }
      pair = (min(player, opponent), max(player, opponent))
      if attempt(deed, host, street[player], street[opponent], side) {
        expect player % 2 != opponent % 2
        expect deed is :host_awards | :host_throws_out or not winners.has(pair)
        match deed {
          :say_lost | :concede => winners[pair] = opponent
          :host_awards => winners[pair] = player
          :host_throws_out => _ = winners.swap_remove(pair)
          else => {}
        }
      }

      odds = winners.count((_, winner) => winner % 2 == 0)
      expect score() == (odds, winners.size - odds)
    }
  })
}
