// Confirm all, as a host presses it on the desk.
import calls { Edit }
import test_tabs { BrowserTab, css, open_tab }
import server/scenarios { TestClient, anonymous, kill, start, wait }
import ./games
import ./helpers/accounts { invited }
import ./helpers/neighbors {
  Families, Resident, add_ward, families, move_in, player_id_of, resident,
}
import ./helpers/playing {
  answer_game, beat, confirming, deny_and_take_back, game_between, report_game, score, unsettled,
}
import ./helpers/screens { denied_before, soon_shows }
import ./main { play }
import ./party
import ./players { Details }
import ./roster

with scenarios, test_tabs

// Opens the host's desk, presses the button, and checks what they're asked.
fn asked(host: TestClient, question: Str, detail: Str) -> BrowserTab {
  desk = host.open_tab("/host")
  desk.click("Confirm all")
  expect desk.texts(css("dialog h2, dialog p")) == [Text(question), Text(detail)]
  desk
}

fn accept(desk: BrowserTab, message: Str) {
  desk.click("Yes, confirm")
  expect desk.is_visible(message)
}

// Each row of All games, as its players, lawn game, winner and status.
fn all_games(host: TestClient) -> List<Text> {
  cells = host.open_tab("/host?tab=games").texts(css("tbody td:nth-child(-n+4)"))
  cells.chunks(4).map(row => row.join(", ")).sorted()
}

test "after the whistle, one press settles the waiting reports and the winner is declared" {
  play(() => {
    Families { admin, ann, bo, cy, di, kit, .. } = families()
    expect not admin.open_tab("/host").is_visible("Confirm all")
    report_game(ann, bo, :won, at: "Kubb")
    report_game(kit, di, :won, at: "Darts")
    report_game(di, cy, :won, at: "Bocce")
    admin.send(Server.party.blow_whistle())
    television = open_tab("/big-screen", browser: "television")
    expect television.is_visible("Time's up! 3 games to settle")

    desk = asked(admin, "Confirm 3 waiting reports?", "Odds +2, Evens +1")
    desk.click("Cancel")
    expect score() == (0, 0) and unsettled() == 3
    desk.click("Confirm all")
    accept(desk, "3 reports confirmed.")

    for is_restarted in [false, true] {
      if is_restarted {
        kill()
        start([])
        for tab in [desk, television] { tab.reload() }
      }

      expect soon_shows(television, "Odds win by 1!")
      expect desk.is_visible("Waiting for the loser (0)") and not desk.is_visible("Confirm all")
      expect all_games(admin) == [
        "Ann (1) and Bo (2), Kubb, Ann, Host's ruling",
        "Cy (3) and Di (4), Bocce, Di, Host's ruling",
        "Kit (1) and Di (4), Darts, Kit, Host's ruling",
      ]
      hers = ann.client.open_tab("/")
      expect hers.has_text(css(".results li"), "Kubb") and hers.is_visible("You won")
      hers.visit("/?ward={kit.id}")
      expect hers.has_text(css(".results li"), "Darts") and hers.is_visible("Kit won")
    }
  })
}

test "a dispute, its note, a challenge and a confirmed game are left alone" {
  play(() => {
    Families { admin, ann, bo, cy, di, kit, max } = families()
    report_game(ann, bo, :won)
    report_game(cy, di, :won)
    answer_game(di, cy, :contest)
    _ = di.client.send(Server.games.tell_hosts(cy.id, Edit.of("", "It hit the fence")))
    bo.client.send(Server.games.challenge(cy.id, "Kubb"))
    beat(kit, max)
    others = [(copy cy, copy di), (copy cy, copy bo), (copy kit, copy max)]
    before = others.map(((odd, even)) => game_between(odd, even))

    desk = asked(admin, "Confirm 1 waiting report?", "Odds +1, Evens +0")
    accept(desk, "1 report confirmed.")
    expect score() == (2, 0) and unsettled() == 1
    expect others.map(((odd, even)) => game_between(odd, even)) == before
    expect desk.texts(css(".note")) == ["“It hit the fence”"] and not desk.is_visible("Confirm all")
  })
}

test "what changes while the question is open is left out, whether or not the desk has heard" {
  delay = each(0s, 15s)
  play(() => {
    Families { admin, ann, bo, cy, di, kit, .. } = families()
    for winner in [copy ann, copy cy] {
      for loser in [copy bo, copy di] { report_game(winner, loser, :won, at: "Kubb") }
    }

    desk = asked(admin, "Confirm 4 waiting reports?", "Odds +4, Evens +0")
    answer_game(bo, ann, :concede)
    answer_game(di, ann, :contest)
    answer_game(cy, bo, :withdraw)
    report_game(cy, bo, :won, at: "Darts")
    report_game(di, kit, :won, at: "Kubb")
    wait(delay)
    accept(desk, "1 report confirmed.")
    expect score() == (2, 0) and unsettled() == 3
    expect all_games(admin) == [
      "Ann (1) and Bo (2), Kubb, Ann, Confirmed",
      "Ann (1) and Di (4), Kubb, , Disputed",
      "Cy (3) and Bo (2), Darts, , Unconfirmed",
      "Cy (3) and Di (4), Kubb, Cy, Host's ruling",
      "Kit (1) and Di (4), Kubb, , Unconfirmed",
    ]
  })
}

test "of two hosts who were asked about the same reports, only one confirms each" {
  is_at_once = each(true, false)
  play(() => {
    Families { admin, ann, bo, cy, di, .. } = families()
    report_game(ann, bo, :won)
    report_game(di, cy, :won)
    desks = [admin, invited("hal", :host).0].map(
      host => asked(host, "Confirm 2 waiting reports?", "Odds +1, Evens +1")
    )
    for desk in desks {
      if is_at_once { desk.set_network(:late_request(1s)) }
      desk.click("Yes, confirm")
      if not is_at_once { expect soon_shows(desks[1], "Waiting for the loser (0)") }
    }

    wait(2s)
    expect score() == (1, 1)
    for message in ["2 reports confirmed.", "0 reports confirmed."] {
      expect desks.count(desk => desk.is_visible(message)) == 1
    }
  })
}

test "only a host confirms them, even with no phone or on a break, and can then correct one" {
  play(() => {
    Families { admin, ann, bo, cy, .. } = families()
    admin.send(Server.roster.add(Details { name: "Gran", house: 6, look_for: "" }))
    ann.client.send(Server.games.report(player_id_of(admin, "Gran"), "Kubb", :won))
    report_game(cy, bo, :won)
    bo.client.send(Server.players.set_on_break(bo.id, true))
    expect ann.client.send(confirming(admin)) fails e and e.kind is :forbidden
    expect anonymous().send(confirming(admin)) fails e and e.kind is :signed_out

    desk = asked(admin, "Confirm 2 waiting reports?", "Odds +2, Evens +0")
    accept(desk, "2 reports confirmed.")
    expect score() == (2, 0)
    desk.click("All games")
    desk.click("Review Cy (3) and Bo (2)")
    desk.click("Point to Bo")
    desk.click("Yes, give the point")
    expect score() == (1, 1)
  })
}

test "one press confirms 300 reports" {
  set_time_limit(3m)
  play(() => {
    Families { admin, ann, bo, cy, di, kit, max } = families()
    var odds: List<Resident> = [ann, cy, kit], evens: List<Resident> = [bo, di, max]
    for house in 5..=8 {
      edit team = if house % 2 == 1 { odds } else { evens }
      guardian = resident("Guardian{house}", house)
      team.push(guardian)
      for i in 0..7 { team.push(add_ward(guardian, "Child {i} at {house}")) }
    }

    for i in 0..300 {
      (odd, even) = (odds[i / evens.size], evens[i % evens.size])
      if i < 160 { report_game(odd, even, :won) } else { report_game(even, odd, :won) }
    }

    desk = asked(admin, "Confirm 300 waiting reports?", "Odds +160, Evens +140")
    accept(desk, "300 reports confirmed.")
    expect score() == (160, 140) and unsettled() == 0
  })
}

test "a double press or a lost reply gives no more than the question said, and the right count" {
  play(() => {
    Families { admin, ann, bo, cy, di, .. } = families()
    report_game(ann, bo, :won)
    desk = asked(admin, "Confirm 1 waiting report?", "Odds +1, Evens +0")
    report_game(cy, di, :won)
    desk.set_network(each(:ok, :lost_reply(1), :lost_request(1)))
    desk.double_click("Yes, confirm")
    report_game(cy, bo, :won)
    expect soon_shows(desk, "1 report confirmed.")
    wait(1m)
    expect score() == (1, 0) and unsettled() == 2
  })
}

test "the question leaves out a host's own household and a report that follows a denial" {
  play(() => {
    Families { ann, bo, cy, di, kit, .. } = families()
    hal = move_in(invited("hal", :host).0, 5)
    report_game(add_ward(hal, "Ivy"), di, :won)
    report_game(bo, hal, :won)
    deny_and_take_back(kit, bo)
    report_game(ann, bo, :won)
    expect not hal.client.open_tab("/host").is_visible("Confirm all")

    report_game(di, cy, :won)
    desk = asked(
      hal.client,
      "Confirm 1 waiting report?",
      "Odds +0, Evens +1. This leaves out 3 reports where your household played, "
        + "or the loser denied an earlier one.",
    )
    accept(desk, "1 report confirmed.")
    expect score() == (0, 1) and desk.is_visible("Waiting for the loser (3)")
    expect desk.is_visible(denied_before) and not desk.is_visible("Confirm all")
  })
}
