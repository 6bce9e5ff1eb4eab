// Which reports the desk marks, because their loser has denied an earlier one. denial_warning.tests
// has what a host is asked, and coming_back.tests has the denials of players who were removed.
import calls { Edit, Seen }
import test_tabs { css }
import server/scenarios { kill, start }
import ./games
import ./helpers/accounts { signed_in }
import ./helpers/neighbors {
  Families, Resident, add_ward, families, four_neighbors, handing_on, resident,
}
import ./helpers/playing {
  answer_game, deny_and_take_back, game_between, report_game, ruling, score, unsettled,
}
import ./helpers/races { race, statuses }
import ./helpers/screens { denied_before, evens_corners, unanswered }
import ./household
import ./main { play }
import ./referee
import ./roster

with scenarios, test_tabs

test "a denied win that's taken back and reported again doesn't look undenied" {
  play(() => {
    (ann, bo, _, _) = four_neighbors()
    report_game(ann, bo, :won, at: "Kubb")
    answer_game(bo, ann, :deny)
    _ = bo.client.send(Server.games.tell_hosts(ann.id, Edit.of("", "I was at the grill")))
    answer_game(ann, bo, :withdraw)
    report_game(ann, bo, :won, at: "Bocce")
    kill()
    start([])

    desk = signed_in("admin").open_tab("/host")
    for is_third_report in [false, true] {
      if is_third_report {
        answer_game(ann, bo, :withdraw)
        report_game(ann, bo, :won, at: "Bocce")
        desk.reload()
      }

      expect desk.texts(css(".says")) == ["Says they won at Bocce", denied_before]
      expect desk.texts(css(".match .badge")) == ["Unconfirmed"] and desk.count(css(".note")) == 0
      expect desk.texts(css("h2")) == ["Disputes (0)", "Waiting for the loser (1)"]
      expect score() == (0, 0) and unsettled() == 1
    }

    answer_game(bo, ann, :concede)
    expect score() == (1, 0)
  })
}

test "a denial outlasts a host's throwing the game out, and shows wherever a host can rule" {
  play(() => {
    (ann, bo, _, _) = four_neighbors()
    host = signed_in("admin")
    report_game(ann, bo, :won)
    answer_game(bo, ann, :deny)
    host.send(ruling(ann, bo, :throw_out))
    report_game(ann, bo, :won)

    desk = host.open_tab("/host")
    expect desk.texts(css(".even .says")) == [denied_before]
    desk.click("All games")
    desk.click("Review Ann (1) and Bo (2)")
    expect desk.texts(css("dialog .even .says")) == [denied_before]
    desk.click("Point to Ann")
    desk.click("Give it anyway")
    expect score() == (1, 0)
  })
}

fn screens_of(player: Resident) -> List<Text> {
  tab = player.client.open_tab("/")
  ["/", "/street", "/scores"].map(address => {
    tab.visit(address)
    tab.screen()
  })
}

test "a past denial isn't a game, and says nothing of anyone's other reports" {
  play(() => {
    (ann, bo, cy, di) = four_neighbors()
    at_first = screens_of(cy)
    deny_and_take_back(ann, bo)
    expect unsettled() == 0 and screens_of(cy) == at_first

    report_game(ann, di, :won)
    report_game(bo, ann, :won)
    expect signed_in("admin").open_tab("/host").texts(css(".says"))
      == ["Says they won at Cornhole", unanswered, unanswered, "Says they won at Cornhole"]
  })
}

test "a report that's taken back before it's answered leaves no mark" {
  play(() => {
    (ann, bo, _, _) = four_neighbors()
    report_game(ann, bo, :won)
    answer_game(ann, bo, :withdraw)
    report_game(ann, bo, :won)
    expect signed_in("admin").open_tab("/host").texts(css(".even .says")) == [unanswered]
  })
}

test "a denial that's sent just as the report is taken back is either refused or remembered" {
  play(() => {
    (host, (ann, bo, _, _)) = (signed_in("admin"), four_neighbors())
    report_game(ann, bo, :won)
    seen = Seen.of(game_between(ann, bo) else panic("she has just reported it"))
    denying = bo.client.new_call(Server.games.answer(ann.id, seen, :deny))
    taking_back = ann.client.new_call(Server.games.answer(bo.id, seen, :withdraw))
    race([denying, taking_back], replies => {
      expect statuses(replies).count(status => status == 200) == 1
      is_denied = replies[0].status() == 200
      if is_denied { answer_game(ann, bo, :withdraw) }
      report_game(ann, bo, :won)
      expect host.send(Server.referee.matches()).map(it => it.was_denied_before) == [is_denied]
    })
  })
}

test "a denial counts for the whole household, even once its reporter is removed" {
  is_by_host = each(false, true)
  play(() => {
    Families { admin, ann, bo, cy, di, kit, max } = families()
    deny_and_take_back(kit, bo)
    if is_by_host {
      admin.send(Server.roster.remove(kit.id))
    } else {
      ann.client.send(Server.household.remove(kit.id))
    }

    new_kit = add_ward(ann, "Kit")
    report_game(new_kit, bo, :won)
    report_game(ann, bo, :won)
    report_game(new_kit, di, :won)
    report_game(new_kit, max, :won)
    report_game(cy, bo, :won)
    expect evens_corners() == [denied_before, denied_before, unanswered, unanswered, unanswered]
  })
}

test "a denial counts for the household while its dispute is open, whichever report came first" {
  play(() => {
    Families { ann, bo, kit, .. } = families()
    report_game(ann, bo, :won)
    report_game(kit, bo, :won)
    answer_game(bo, kit, :deny)
    report_game(add_ward(ann, "Lu"), bo, :won)
    expect evens_corners() == ["Says they haven't played", denied_before, denied_before]
  })
}

test "a ward's denial goes with them, and stays with each household that they leave" {
  is_open = each(false, true)
  play(() => {
    Families { admin, ann, bo, kit, .. } = families()
    al = resident("Al", 1)
    report_game(kit, bo, :won)
    answer_game(bo, kit, :deny)
    if not is_open { answer_game(kit, bo, :withdraw) }
    _ = admin.send(handing_on(kit.id, ann.id, al.id))
    report_game(ann, bo, :won)
    report_game(al, bo, :won)
    expect admin.send(Server.referee.matches()).count(it => it.was_denied_before) == 2

    if is_open {
      answer_game(Resident { ..kit, client: al.client }, bo, :withdraw)
    }

    _ = admin.send(handing_on(kit.id, al.id, none))
    expect admin.send(Server.referee.matches()).count(it => it.was_denied_before) == 2
    expect admin.send(Server.referee.record(kit.id, bo.id, "Kubb")) fails e
      and e.message == "Bo denied an earlier report"
  })
}
