import calls { Edit }
import test_tabs { css }
import server/scenarios
import ./games { NoteText }
import ./helpers/accounts { invited, signed_in }
import ./helpers/neighbors { move_in, resident }
import ./helpers/playing {
  answer_game, beat, game_between, report_game, ruling, score, stage_between, start_dispute,
}
import ./helpers/races { race, statuses }
import ./helpers/screens { facing, soon_shows }
import ./main { play }

with scenarios

test "a host hears both sides of a dispute, and gives the point" with test_tabs {
  play(() => {
    (ann, bo) = (resident("Ann", 1), resident("Bo", 2))
    start_dispute(ann, bo)
    (desk, hers) = (signed_in("admin").open_tab("/"), facing(ann, bo))
    expect hers.count(css(".waiting-count")) == 0
    desk.click("Host 1 waiting for you")
    expect desk.texts(css("h2")) == ["Disputes (1)", "Waiting for the loser (0)"]
    expect desk.texts(css(".says"))
      == ["Says they won at Cornhole", "Says they won at Bocce, in reply"]
    desk.click("Point to Bo")
    desk.click("Yes, give the point")
    expect desk.is_visible("No disputes. Peace reigns on the street.") and score() == (0, 1)
    expect soon_shows(hers, "Bo beat you at Bocce. Point to the Evens.")
    expect hers.is_visible("Confirmed by a host")
  })
}

test "a host throws out a game that nobody confirms, and the two can play again" with test_tabs {
  play(() => {
    (ann, bo) = (resident("Ann", 1), resident("Bo", 2))
    report_game(bo, ann, :won)
    desk = signed_in("admin").open_tab("/host")
    expect desk.texts(css(".says")) == ["Hasn't answered", "Says they won at Cornhole"]
    desk.click("Throw it out")
    desk.click("Yes, throw it out")
    expect stage_between(ann, bo) is none
    beat(ann, bo)
    expect score() == (1, 0)
  })
}

test "only a host who isn't playing in a game can rule on it" with test_tabs {
  verdict = each(Verdict.point_to(:odd), Verdict.throw_out)
  play(() => {
    (hal, bo, cy) = (move_in(invited("hal", :host).0, 1), resident("Bo", 2), resident("Cy", 3))
    start_dispute(hal, bo)
    call = ruling(hal, bo, verdict)
    expect hal.client.send(call) fails e
      and e.message == "You can't rule on your own game. Ask another host."
    expect hal.client.open_tab("/host").count(css("article button, .waiting-count")) == 0
    for player in [copy bo, cy] {
      expect player.client.send(call) fails e and e.kind is :forbidden
      expect player.client.send(Server.referee.matches()) fails e and e.kind is :forbidden
    }

    expect not bo.client.open_tab("/", browser: "Bo's").is_visible("Host")
    signed_in("admin").send(call)
  })
}

test "a ruling from an old screen doesn't undo what the players have since agreed" {
  play(() => {
    (ann, bo) = (resident("Ann", 1), resident("Bo", 2))
    start_dispute(ann, bo)
    late_ruling = ruling(ann, bo, each(Verdict.point_to(:even), Verdict.throw_out))
    answer_game(bo, ann, :concede)
    expect signed_in("admin").send(late_ruling) fails e and e.message.contains("changed since")
    expect score() == (1, 0)
  })
}

test "when two hosts rule and a player concedes all at once, just one of them decides it" {
  play(() => {
    (ann, bo) = (resident("Ann", 1), resident("Bo", 2))
    start_dispute(ann, bo)
    seen = Seen.of(game_between(ann, bo) else panic("it's in dispute"))
    attempts = [
      signed_in("admin").new_call(ruling(ann, bo, :point_to(:odd))),
      invited("hal", :host).0.new_call(ruling(ann, bo, :point_to(:even))),
      bo.client.new_call(Server.games.answer(ann.id, seen, :concede)),
    ]

    race(attempts, replies => {
      expect statuses(replies).count(status => status == 200) == 1
      expect score() == if replies[1].status() == 200 { (0, 1) } else { (1, 0) }
    })
  })
}

test "a player's note reaches the hosts, and goes when the dispute ends" with test_tabs {
  play(() => {
    (host, ann, bo) = (signed_in("admin"), resident("Ann", 1), resident("Bo", 2))
    start_dispute(ann, bo)
    tab = facing(bo, ann)
    tab.type("Tell the hosts what happened", "Her last bag bounced.")
    tab.click("Send note")
    desk = host.open_tab("/host")
    expect desk.texts(css(".even .note")) == ["“Her last bag bounced.”"]
    expect desk.count(css(".odd .note")) == 0

    host.send(ruling(ann, bo, :throw_out))
    expect bo.client.send(Server.games.opponent(ann.id)).my_note == ""
    expect bo.client.send(Server.games.tell_hosts(ann.id, Edit.of("", "One more thing"))) fails e
      and e.message == "That game isn't in dispute."
  })
}

test "a note that's sent just as the dispute is settled isn't left behind" {
  play(() => {
    (host, ann, bo) = (signed_in("admin"), resident("Ann", 1), resident("Bo", 2))
    start_dispute(ann, bo)
    settling = host.new_call(ruling(ann, bo, :point_to(:odd)))
    note = Edit.of<NoteText>("", "Her last bag bounced.")
    race([settling, bo.client.new_call(Server.games.tell_hosts(ann.id, note))], replies => {
      expect replies[0].status() == 200
      expect replies[1].status() == 200 or replies[1].contains("That game isn't in dispute.")
      expect bo.client.send(Server.games.opponent(ann.id)).my_note == ""
    })
  })
}

test "a host records a game that two people have told them about" with test_tabs {
  play(() => {
    (ann, bo) = (resident("Ann", 1), resident("Bo", 2))
    desk = signed_in("admin").open_tab("/host")
    desk.click("Record a game")
    desk.type("Winner", "bo")
    desk.click("Bo (2)")
    desk.type("Loser", "1")
    desk.click("Ann (1)")
    desk.click("Croquet")
    desk.click("Give the point")
    expect facing(ann, bo).is_visible("Bo beat you at Croquet. Point to the Evens.")
  })
}

test "a host can't record a second game, a game within one side, or their own" {
  play(() => {
    (hal, ann) = (move_in(invited("hal", :host).0, 4), resident("Ann", 1))
    (bo, cy) = (resident("Bo", 2), resident("Cy", 3))
    report_game(ann, bo, each(:won, :lost))
    expect hal.client.send(Server.referee.record(bo.id, ann.id, "Kubb")) fails e
      and e.message.contains("already have a game")
    expect hal.client.send(Server.referee.record(cy.id, ann.id, "Kubb")) fails e
      and e.message.contains("on the same side")
    expect hal.client.send(Server.referee.record(hal.id, ann.id, "Kubb")) fails e
      and e.message.contains("your own game")
    expect ann.client.send(Server.referee.record(cy.id, bo.id, "Kubb")) fails e
      and e.kind is :forbidden
  })
}
