// The warning that a host has to accept, before they give a point that follows a denial.
import test_tabs { BrowserTab, css }
import server/scenarios
import ./games
import ./helpers/accounts { signed_in }
import ./helpers/neighbors { Families, families, four_neighbors }
import ./helpers/playing { answer_game, deny_and_take_back, report_game, ruling, score }
import ./helpers/screens { cancel, question, record_by_form }
import ./main { play }

with scenarios, test_tabs

fn expect_question_and_cancel(desk: BrowserTab, denier: Str) {
  expect desk.is_visible("{denier} denied an earlier report")
  cancel(desk)
  expect score() == (0, 0)
}

test "a host is asked before they give the point on a report that follows a denial" {
  play(() => {
    Families { admin, ann, bo, kit, .. } = families()
    deny_and_take_back(ann, bo)
    report_game(kit, bo, :won)
    desk = admin.open_tab("/host")
    desk.click("Point to Kit")
    expect_question_and_cancel(desk, "Bo")
    desk.click("Point to Kit")
    desk.click("Give it anyway")
    expect score() == (1, 0)
  })
}

test "the first question about a point that follows a denial is its warning" {
  is_challenge = each(false, true)
  play(() => {
    Families { admin, ann, bo, .. } = families()
    deny_and_take_back(ann, bo)
    if is_challenge {
      bo.client.send(Server.games.challenge(ann.id, "Kubb"))
    } else {
      report_game(ann, bo, :won, at: "Kubb")
    }

    desk = admin.open_tab("/host?tab=games")
    desk.click("Review Ann (1) and Bo (2)")
    desk.click("Point to Bo")
    expect question(desk) == "Did Bo beat Ann? That gives the Evens the point."
    cancel(desk)
    desk.click("Point to Ann")
    expect question(desk)
      == "Bo denied an earlier report "
        + "Ask them whether this game was played, before you give Ann the point."
    desk.click("Give it anyway")
    expect score() == (1, 0)
  })
}

test "a host is asked before they record such a win, or give it on a challenge" {
  (is_cys_challenge, is_cys_point) = (each(true, false), each(true, false))
  play(() => {
    Families { admin, cy, di, .. } = families()
    deny_and_take_back(cy, di)
    desk = admin.open_tab("/host?tab=games")
    desk.click("Record a game")
    record_by_form(desk, "Cy (3)", "Di (4)")
    expect_question_and_cancel(desk, "Di")
    expect desk.value("Which game?") == "Kubb" and desk.value("Winner") == "Cy (3)"
    desk.click("Cancel")

    (challenger, other) = if is_cys_challenge { (cy, di) } else { (di, cy) }
    challenger.client.send(Server.games.challenge(other.id, "Bocce"))
    desk.reload()
    desk.click("Review Cy (3) and Di (4)")
    desk.click("Point to Cy")
    expect_question_and_cancel(desk, "Di")
    desk.click("Close")

    desk.click("Record a game")
    if is_cys_point {
      record_by_form(desk, "Cy (3)", "Di (4)")
      desk.click("Give it anyway")
    } else {
      record_by_form(desk, "Di (4)", "Cy (3)")
    }

    expect desk.count(css("dialog")) == 0
    expect score() == if is_cys_point { (1, 0) } else { (0, 1) }
  })
}

test "a card's warning names the winner, and that of Record a game doesn't" {
  play(() => {
    Families { admin, ann, bo, kit, .. } = families()
    deny_and_take_back(ann, bo)
    report_game(kit, bo, :won)
    warning = "Bo denied an earlier report Ask them whether this game was played,"
    desk = admin.open_tab("/host")
    desk.click("Point to Kit")
    expect question(desk) == "{warning} before you give Kit the point."
    desk.click("Give it anyway")
    expect desk.is_visible("The point goes to the Odds.")

    desk.click("Record a game")
    record_by_form(desk, "Ann (1)", "Bo (2)")
    expect question(desk) == "{warning} before you give the point."
    desk.click("Give it anyway")
    expect desk.is_visible("The game has been recorded.") and score() == (2, 0)
  })
}

test "a host can't give the point from a screen that was drawn before the denial" {
  play(() => {
    (ann, bo, _, _) = four_neighbors()
    report_game(ann, bo, :won)
    late_ruling = ruling(ann, bo, :point_to(:odd))
    answer_game(bo, ann, :deny)
    answer_game(ann, bo, :withdraw)
    report_game(ann, bo, :won)
    expect signed_in("admin").send(late_ruling) fails e and e.message.contains("changed since")
    expect score() == (0, 0)
  })
}

test "a host is asked even if the household was denied after their screen was drawn" {
  play(() => {
    Families { admin, ann, bo, kit, .. } = families()
    report_game(ann, bo, :won)
    late_ruling = ruling(ann, bo, :point_to(:odd))
    deny_and_take_back(kit, bo)
    expect admin.send(late_ruling) fails e and e.message == "Bo denied an earlier report"
    expect score() == (0, 0)
  })
}

test "a host is still warned of a denial that comes while they're being asked" {
  play(() => {
    Families { admin, ann, bo, kit, .. } = families()
    report_game(ann, bo, :won, at: "Kubb")
    desk = admin.open_tab("/host")
    desk.click("Point to Ann")
    deny_and_take_back(kit, bo)
    desk.click("Yes, give the point")
    expect question(desk).starts_with("Bo denied an earlier report") and score() == (0, 0)
    desk.click("Give it anyway")
    expect score() == (1, 0)
  })
}

test "a host's yes doesn't decide a game that changed while they were being asked" {
  play(() => {
    (ann, bo, _, _) = four_neighbors()
    deny_and_take_back(ann, bo)
    report_game(ann, bo, :won)
    desk = signed_in("admin").open_tab("/host")
    desk.click("Point to Ann")
    answer_game(bo, ann, :deny)
    desk.click("Give it anyway")
    expect score() == (0, 0)
  })
}
