// The questions that stand between a tap and a point.
import calls { Edit }
import test_tabs { BrowserTab, css, open_tab }
import server/scenarios { wait }
import ./games
import ./helpers/neighbors { Families, Resident, families }
import ./helpers/playing {
  answer_game, deny_and_take_back, game_between, report_game, score, stage_between, start_dispute,
}
import ./helpers/screens { cancel, question, soon_shows }
import ./main { play }
import ./party

with scenarios, test_tabs

fn on_phone(player: Resident) -> BrowserTab {
  tab = player.client.open_tab("/")
  tab.resize(390, 800)
  tab
}

// The second tap lands on whatever has taken the target's place.
fn tap_twice(tab: BrowserTab, target: Str, gap: Duration) {
  _ = tab.bounding_box(target)  // This needs a layout, so the test runs in Chromium.
  tab.hover(target)
  for _ in 0..2 {
    tab.pointer_down()
    tab.pointer_up()
    wait(gap)
  }
}

test "a second tap on an answer doesn't confirm the next neighbor's report" {
  gap = each(600ms, 1s)
  play(() => {
    Families { ann, bo, cy, .. } = families()
    for winner in [copy ann, copy cy] { report_game(winner, bo, :won, at: "Kubb") }
    tap_twice(on_phone(bo), "Yes, Ann won", gap)
    expect stage_between(cy, bo) == :reported(:odd)
  })
}

test "a second tap on a challenge's I won doesn't take the report back" {
  play(() => {
    Families { ann, bo, .. } = families()
    ann.client.send(Server.games.challenge(bo.id, "Kubb"))
    tap_twice(on_phone(ann), "I won", 1s)
    expect stage_between(ann, bo) == :reported(:odd)
  })
}

test "each answer asks about its own reporter, and is refused if the report has been replaced" {
  delay = each(0s, 15s)
  play(() => {
    Families { admin, ann, bo, cy, .. } = families()
    for winner in [copy ann, copy cy] { report_game(winner, bo, :won, at: "Kubb") }
    tab = on_phone(bo)
    tab.click("Yes, Ann won")
    expect question(tab).starts_with("Did Ann win your first game?")
    cancel(tab)
    expect score() == (0, 0)
    tab.click("Yes, Ann won")
    tab.click("Give them the point")
    expect score() == (1, 0)

    wait(1s)
    for (label, title) in [
      ("Yes, Cy won", "Did Cy win your first game?"),
      ("No, I won", "Did you beat Cy?"),
      ("We haven't played", "Tell Cy that they haven't played you?"),
    ] {
      tab.click(label)
      expect question(tab).starts_with(title)
      cancel(tab)
    }

    expect admin.open_tab("/host").texts(css(".says"))
      == ["Says they won at Kubb", "Hasn't answered"]

    tab.click("Yes, Cy won")
    answer_game(cy, bo, :withdraw)
    wait(delay)
    report_game(cy, bo, :won, at: "Darts")
    wait(delay)
    tab.click("Give them the point")
    expect tab.screen().contains("That game has changed since you saw it.") and score() == (1, 0)

    expect soon_shows(tab, "Cy says they beat you at Darts. Is that right?")
    tab.click("Yes, Cy won")
    tab.click("Give them the point")
    expect score() == (2, 0)
  })
}

test "taking a win back asks first, and after the whistle says that it's final" {
  play(() => {
    Families { admin, ann, bo, .. } = families()
    ann.client.send(Server.games.challenge(bo.id, "Kubb"))
    tab = ann.client.open_tab(each("/", "/street/{bo.id}"))
    tab.click("I won")
    expect question(tab) == "" and stage_between(ann, bo) == :reported(:odd)
    tab.click("Take it back")
    expect question(tab)
      == "Take back your win over Bo? It can be reported again until the whistle."
    cancel(tab)
    expect stage_between(ann, bo) == :reported(:odd)

    admin.send(Server.party.blow_whistle())
    wait(15s)
    tab.click("Take it back")
    expect question(tab)
      == "Take back your win over Bo? The final whistle has gone, "
        + "so this win can't be reported again unless play is resumed."
    tab.click("Yes, take it back")
    expect open_tab("/big-screen", browser: "television").is_visible("It's a tie!")
  })
}

test "a host is asked about both players before each point" {
  play(() => {
    Families { admin, ann, bo, cy, di, .. } = families()
    start_dispute(ann, bo)
    start_dispute(cy, di)
    _ = di.client.send(Server.games.tell_hosts(cy.id, Edit.of("", "It hit the fence")))
    second = game_between(cy, di)
    desk = admin.open_tab("/host")
    desk.click("Point to Ann")
    expect question(desk) == "Did Ann beat Bo? That gives the Odds the point."
    desk.click("Yes, give the point")
    desk.click("Point to Cy")
    expect question(desk) == "Did Cy beat Di? That gives the Odds the point."
    cancel(desk)
    expect score() == (1, 0) and game_between(cy, di) == second
    expect desk.texts(css(".note")) == ["“It hit the fence”"]
  })
}

test "the first question about a point that follows a denial is its warning" {
  is_challenge = each(false, true)
  play(() => {
    Families { admin, ann, bo, .. } = families()
    deny_and_take_back(ann, bo)
    if is_challenge {
      bo.client.send(Server.games.challenge(ann.id, "Kubb"))
    } else {
      report_game(ann, bo, :won, at: "Kubb")
    }

    desk = admin.open_tab("/host?tab=games")
    desk.click("Review Ann (1) and Bo (2)")
    desk.click("Point to Bo")
    expect question(desk) == "Did Bo beat Ann? That gives the Evens the point."
    cancel(desk)
    desk.click("Point to Ann")
    expect question(desk)
      == "Bo denied an earlier report "
        + "Ask them whether this game was played, before you give Ann the point."
    desk.click("Give it anyway")
    expect score() == (1, 0)
  })
}

test "a host is still warned of a denial that comes while they're being asked" {
  play(() => {
    Families { admin, ann, bo, kit, .. } = families()
    report_game(ann, bo, :won, at: "Kubb")
    desk = admin.open_tab("/host")
    desk.click("Point to Ann")
    deny_and_take_back(kit, bo)
    desk.click("Yes, give the point")
    expect question(desk).starts_with("Bo denied an earlier report") and score() == (0, 0)
    desk.click("Give it anyway")
    expect score() == (1, 0)
  })
}

test "an accepted answer is saved once, whatever the network does" {
  play(() => {
    Families { ann, bo, .. } = families()
    report_game(ann, bo, :won, at: "Kubb")
    tab = bo.client.open_tab("/street/{ann.id}")
    tab.click("Yes, Ann won")
    tab.set_network(each(:lost_request(1), :lost_reply(1), :late_request(5s)))
    tab.click("Give them the point")
    wait(45s)
    expect tab.is_visible("Ann beat you at Kubb. Point to the Odds.") and score() == (1, 0)
    expect not tab.screen().contains("changed since")
  })
}
