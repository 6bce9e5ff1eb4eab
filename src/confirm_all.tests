// A host confirms the waiting reports in one go.
import server/scenarios { kill, start }
import ./games
import ./helpers/accounts { invited }
import ./helpers/neighbors { Families, add_ward, families, handing_on, move_in }
import ./helpers/playing {
  answer_game, beat, confirming, deny_and_take_back, every_game, report_game, ruling, score,
  stage_between, start_dispute,
}
import ./helpers/races { race, statuses }
import ./main { play }
import ./referee

with scenarios

test "it confirms the waiting reports, and no other game that it's sent" {
  play(() => {
    Families { admin, ann, bo, cy, di, kit, max } = families()
    expect admin.send(confirming(admin)) == 0
    report_game(ann, bo, :won)
    report_game(di, kit, :won)
    start_dispute(cy, di)
    bo.client.send(Server.games.challenge(cy.id, "Kubb"))
    beat(kit, max)
    expect admin.send(confirming(admin)) == 2 and score() == (2, 1)
    expect stage_between(ann, bo) == :won(:odd, :host)
    expect stage_between(kit, di) == :won(:even, :host)
    expect stage_between(cy, di) == :disputed(:odd, :also_won("Bocce"))
    expect stage_between(cy, bo) == :challenged(:even)
    expect stage_between(kit, max) == :won(:odd, :loser)
  })
}

test "a report that's taken back and made again is left out, even at the same lawn game" {
  play(() => {
    Families { admin, ann, bo, cy, di, .. } = families()
    report_game(ann, bo, :won)
    report_game(cy, di, :won)
    call = confirming(admin)
    answer_game(ann, bo, :withdraw)
    report_game(ann, bo, :won)
    expect admin.send(call) == 1 and stage_between(ann, bo) == :reported(:odd)
  })
}

test "a report scores once, however often it's sent, and a correction isn't undone" {
  play(() => {
    Families { admin, ann, bo, cy, di, .. } = families()
    report_game(ann, bo, :won)
    report_game(cy, di, :won)
    asked = every_game(admin)
    expect admin.send(Server.referee.confirm_all(asked + asked)) == 2 and score() == (2, 0)
    admin.send(ruling(ann, bo, :point_to(:even)))
    admin.send(ruling(cy, di, :throw_out))
    report_game(cy, di, :won)
    expect admin.send(Server.referee.confirm_all(asked)) == 0 and score() == (0, 1)
  })
}

test "a host's own household is left out, even a player who has only just been handed to them" {
  play(() => {
    Families { admin, ann, bo, cy, di, kit, max } = families()
    hal = move_in(invited("hal", :host).0, 1)
    report_game(hal, bo, :won)
    report_game(di, hal, :won)
    report_game(add_ward(hal, "Ivy"), max, :won)
    report_game(kit, di, :won)
    report_game(cy, di, :won)
    call = confirming(hal.client)
    _ = admin.send(handing_on(kit.id, ann.id, hal.id))
    expect hal.client.send(call) == 1 and stage_between(cy, di) == :won(:odd, :host)
    expect admin.send(call) == 4 and score() == (4, 1)
  })
}

test "a report that follows a denial is left out, even if the denial has only just been made" {
  play(() => {
    Families { admin, ann, bo, cy, di, kit, .. } = families()
    deny_and_take_back(di, cy)
    report_game(di, cy, :won)
    report_game(ann, bo, :won)
    report_game(kit, bo, :won)
    report_game(cy, bo, :won)
    call = confirming(admin)
    answer_game(bo, kit, :deny)
    expect admin.send(call) == 1 and stage_between(cy, bo) == :won(:odd, :host)
    expect stage_between(ann, bo) == :reported(:odd) and stage_between(cy, di) == :reported(:even)
  })
}

test "when two hosts confirm all as a loser objects, each report is decided once" {
  play(() => {
    Families { admin, ann, bo, cy, di, .. } = families()
    report_game(ann, bo, :won)
    report_game(di, cy, :won)
    (hosts, call) = ([copy admin, invited("hal", :host).0], confirming(admin))
    objecting = bo.client.new_call(Server.games.report(ann.id, "Bocce", :won))
    race(hosts.map(host => host.new_call(call)) + [objecting], replies => {
      expect statuses(replies[..2]) == [200, 200]
      confirmed = replies[..2].sum(reply => reply.int_at(""))
      is_disputed = stage_between(ann, bo) is some(:disputed(_, _))
      expect (confirmed, score()) == if is_disputed { (1, (0, 1)) } else { (2, (1, 1)) }
    })
  })
}

test "all of the reports are confirmed or none, even if the server crashes or its disk fails" {
  play(() => {
    Families { admin, ann, bo, cy, di, .. } = families()
    report_game(ann, bo, :won)
    report_game(di, cy, :won)
    (same_call, call) = (admin.with_header("idempotency-key", "the-one-press"), confirming(admin))
    _ = simulate(() => same_call.post_call(call))
    expect score() is (0, 0) | (1, 1)
    expect same_call.send(call) == 2
    kill()
    start([])
    expect score() == (1, 1)
  })
}
