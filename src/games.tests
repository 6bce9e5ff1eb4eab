// These scenes call the server directly, as anyone could.
import server/scenarios { anonymous, kill, start }
import ./helpers/accounts { joined }
import ./helpers/neighbors { resident }
import ./helpers/playing { answer_game, beat, game_between, report_game, stage_between }
import ./helpers/races { race, statuses }
import ./main { play }

with scenarios

test "a win counts once the loser confirms it, and the winner can't do that for them" {
  play(() => {
    (ann, bo) = (resident("Ann", 1), resident("Bo", 2))
    ann.client.send(Server.games.challenge(bo.id, "Cornhole"))
    expect stage_between(bo, ann) == :challenged(:odd)
    report_game(ann, bo, :won)
    expect answer_game(ann, bo, each(:concede, :contest, :deny)) fails e and e.kind is :forbidden
    expect report_game(ann, bo, :won) fails e and e.message.contains("already reported a win")
    expect stage_between(bo, ann) == :reported(:odd)
    answer_game(bo, ann, :concede)
    expect stage_between(ann, bo) == :won(:odd, :loser)
  })
}

test "a loser can't erase a report, or make up for it with a rematch" {
  play(() => {
    (ann, bo) = (resident("Ann", 1), resident("Bo", 2))
    report_game(ann, bo, :won)
    expect answer_game(bo, ann, :withdraw) fails e and e.kind is :forbidden
    expect bo.client.send(Server.games.challenge(ann.id, "Bocce")) fails e
      and e.message.contains("only the first game counts")
    answer_game(bo, ann, :concede)
    expect beat(bo, ann) fails e and e.message.contains("already scored your point")
    expect answer_game(bo, ann, :withdraw) fails e and e.kind is :forbidden
    expect stage_between(ann, bo) == :won(:odd, :loser)
  })
}

test "a game needs two players from opposite sides" {
  play(() => {
    (ann, cy) = (resident("Ann", 1), resident("Cy", 3))
    for id in [copy cy.id, copy ann.id] {
      expect ann.client.send(Server.games.report(id, "Bocce", :lost)) fails e
        and e.message == "You're on the same side. Only games across the street count."
      expect ann.client.send(Server.games.challenge(id, "Bocce")) fails e and e.kind is :invalid
    }

    expect ann.client.send(Server.games.report("nobody", "Bocce", :won)) fails e
      and e.kind is :not_found
    losing = Server.games.report(ann.id, "Bocce", :lost)
    expect joined("Mal").send(losing) fails e and e.message.contains("Join a side first")
    expect anonymous().send(losing) fails e and e.kind is :signed_out
  })
}

test "when both report at once, they make one result or one dispute" {
  outcomes = [each(Outcome.won, Outcome.lost), each(Outcome.won, Outcome.lost)]
  play(() => {
    pair = [resident("Ann", 1), resident("Bo", 2)]
    reports = List.filled_by(
      2,
      i => pair[i].client.new_call(Server.games.report(pair[1 - i].id, "Bocce", outcomes[i])),
    )
    race(reports, replies => {
      stage = stage_between(pair[0], pair[1]) else panic("one report is always taken")
      expect stage_between(pair[1], pair[0]) == stage
      match (outcomes[0], outcomes[1]) {
        (:won, :won) =>
          expect stage is :disputed(_, :also_won(_)) and statuses(replies) == [200, 200]
        (:won, :lost) => expect stage == :won(:odd, :loser)
        (:lost, :won) => expect stage == :won(:even, :loser)
        (:lost, :lost) => {
          expect statuses(replies).count(status => status == 200) == 1
          expect stage == :won(if replies[0].status() == 200 { :even } else { :odd }, :loser)
        }
      }
    })
  })
}

test "a report that has been taken back or replaced can't be confirmed from an old screen" {
  play(() => {
    (ann, bo) = (resident("Ann", 1), resident("Bo", 2))
    report_game(ann, bo, :won)
    seen = game_between(bo, ann) else panic("she has just reported it")
    confirming = Server.games.answer(ann.id, Seen.of(seen), :concede)
    answer_game(ann, bo, :withdraw)
    expect bo.client.send(confirming) fails e and e.message == "That game has been called off."
    report_game(ann, bo, :won, at: "Bocce")
    expect bo.client.send(confirming) fails e and e.message.contains("changed since you saw it")
    expect stage_between(bo, ann) == :reported(:odd)
  })
}

test "a result is saved once, even if the server crashes or its disk fails" {
  play(() => {
    (ann, bo) = (resident("Ann", 1), resident("Bo", 2))
    same_call = bo.client.with_header("idempotency-key", "the-first-game")
    losing = Server.games.report(ann.id, "Bocce", :lost)
    _ = simulate(() => same_call.post_call(losing))
    same_call.send(losing)
    kill()
    start([])
    expect stage_between(ann, bo) == :won(:odd, :loser)
    expect beat(bo, ann) fails e and e.message.contains("already scored your point")
  })
}
