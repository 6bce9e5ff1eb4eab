// A guardian plays for their wards. These scenes call the server directly, as anyone could.
import calls { Edit, Seen }
import server/scenarios
import ./afternoon
import ./games
import ./helpers/neighbors { Families, editing_details, families }
import ./helpers/playing { answer_game, game_between, report_game, ruling, score, stage_between }
import ./household
import ./main { play }
import ./party
import ./people
import ./players
import ./referee { Verdict }

with scenarios

test "a ward can be challenged in the app, and a break is personal" {
  play(() => {
    Families { ann, bo, di, kit, max, .. } = families()
    di.client.send(Server.games.challenge(kit.id, "Kubb"))
    ann.client.send(Server.players.set_on_break(ann.id, true))
    bo.client.send(Server.games.challenge(kit.id, "Kubb"))
    expect bo.client.send(Server.games.challenge(ann.id, "Kubb")) fails e
      and e.message.contains("taking a break")

    ann.client.send(Server.players.set_on_break(ann.id, false))
    ann.client.send(Server.players.set_on_break(kit.id, true))
    bo.client.send(Server.games.challenge(ann.id, "Kubb", max.id))
    expect bo.client.send(Server.games.challenge(kit.id, "Kubb", max.id)) fails e
      and e.message.contains("taking a break")
  })
}

test "nobody but their guardian plays as a ward" {
  play(() => {
    Families { admin, bo, cy, di, kit, .. } = families()
    report_game(di, kit, :won)
    answer_game(kit, di, :deny)
    seen = Seen.of(game_between(kit, di) else panic("it's in dispute"))
    for other in [copy cy.client, copy bo.client, copy di.client, admin] {
      replies = [
        other.post_call(Server.games.challenge(bo.id, "Kubb", kit.id)),
        other.post_call(Server.games.report(bo.id, "Kubb", :lost, kit.id)),
        other.post_call(Server.games.answer(di.id, seen, :concede, kit.id)),
        other.post_call(Server.games.tell_hosts(di.id, Edit.of("", "I lost"), kit.id)),
        other.post_call(Server.household.remove(kit.id)),
        other.post_call(Server.games.opponent(di.id, kit.id)),
        other.post_call(Server.afternoon.mine(kit.id)),
      ]
      expect replies.all(reply => reply.status() == 403)
    }

    renaming = editing_details(kit, name: "Kitty")
    for other in [copy cy.client, copy bo.client, copy di.client] {
      expect other.post_call(renaming).status() == 403
      expect other.post_call(Server.players.set_on_break(kit.id, true)).status() == 403
    }

    expect kit.client.send(renaming).name == "Kitty"
    expect stage_between(kit, di) == :disputed(:even, :not_played)
      and stage_between(kit, bo) is none
  })
}

test "a host is just a player in their household's games" {
  play(() => {
    Families { admin, ann, bo, cy, di, kit, .. } = families()
    admin.send(Server.people.set_role(ann.id, :host))
    report_game(kit, di, :won)
    answer_game(di, kit, :contest)
    _ = di.client.send(Server.games.tell_hosts(kit.id, Edit.of("", "He stepped over the line")))

    expect ann.client.send(Server.referee.matches()).map(it => (it.may_rule, copy it.even_note))
      == [(false, "")]
    expect ann.client.send(Server.afternoon.dispute_count()) == 0
    refusal = "You can't rule on your household's game. Ask another host."
    for verdict in [Verdict.point_to(:odd), :point_to(:even), :throw_out] {
      expect ann.client.send(ruling(kit, di, verdict)) fails e and e.message == refusal
    }

    expect ann.client.send(Server.referee.record(kit.id, bo.id, "Kubb")) fails e
      and e.message == refusal
    expect ann.client.send(Server.referee.record(bo.id, kit.id, "Kubb")) fails e
      and e.message == refusal
    ann.client.send(Server.referee.record(cy.id, bo.id, "Kubb"))

    expect admin.send(Server.afternoon.dispute_count()) == 1
    expect admin.send(Server.referee.matches())[0].even_note == "He stepped over the line"
    admin.send(ruling(kit, di, :point_to(:even)))
    expect score() == (1, 1)
  })
}

test "after the whistle a ward's loss can be confirmed, and it outlasts their guardian's account" {
  play(() => {
    Families { admin, ann, bo, di, kit, .. } = families()
    report_game(di, kit, :won)
    admin.send(Server.party.blow_whistle())
    expect report_game(kit, bo, :won) fails e and e.message.contains("final whistle")
    answer_game(kit, di, :concede)
    admin.send(Server.party.resume())
    admin.send(Server.people.set_disabled(ann.id, true))
    expect score() == (0, 1)
  })
}
