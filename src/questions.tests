// The questions that stand between a tap and a point.
import calls { Edit }
import test_tabs { BrowserTab, css, open_tab }
import server/scenarios { becomes_true, wait }
import ./games
import ./helpers/neighbors { Families, Resident, families }
import ./helpers/playing {
  Situation, answer_game, game_between, report_game, ruling, score, stage_between, start_dispute,
}
import ./helpers/screens { cancel, play_as, question, soon_shows }
import ./main { play }
import ./party

with scenarios, test_tabs

fn on_phone(player: Resident) -> BrowserTab {
  tab = player.client.open_tab("/")
  tab.resize(390, 800)
  tab
}

// The second tap lands on whatever has taken the target's place.
fn tap_twice(tab: BrowserTab, target: Str, gap: Duration) {
  _ = tab.bounding_box(target)  // This needs a layout, so the test runs in Chromium.
  tab.hover(target)
  for _ in 0..2 {
    tab.pointer_down()
    tab.pointer_up()
    wait(gap)
  }
}

test "a second tap on an answer doesn't confirm the next neighbor's report" {
  gap = each(600ms, 1s)
  play(() => {
    Families { ann, bo, cy, .. } = families()
    for winner in [copy ann, copy cy] { report_game(winner, bo, :won, at: "Kubb") }
    tap_twice(on_phone(bo), "Yes, Ann won", gap)
    expect stage_between(cy, bo) == :reported(:odd)
  })
}

test "a second tap on a challenge's I won doesn't take the report back" {
  play(() => {
    Families { ann, bo, .. } = families()
    ann.client.send(Server.games.challenge(bo.id, "Kubb"))
    tap_twice(on_phone(ann), "I won", 1s)
    expect stage_between(ann, bo) == :reported(:odd)
  })
}

test "each answer asks about its own reporter, and is refused if the report has been replaced" {
  delay = each(0s, 15s)
  play(() => {
    Families { admin, ann, bo, cy, .. } = families()
    for winner in [copy ann, copy cy] { report_game(winner, bo, :won, at: "Kubb") }
    tab = on_phone(bo)
    tab.click("Yes, Ann won")
    expect question(tab)
      == "Did Ann win your first game? That gives the Odds a point, and it's the only one between you two."
    cancel(tab)
    expect score() == (0, 0)
    tab.click("Yes, Ann won")
    tab.click("Give them the point")
    expect score() == (1, 0)

    wait(1s)
    for (label, title) in [
      ("Yes, Cy won", "Did Cy win your first game?"),
      ("No, I won", "Did you beat Cy?"),
      ("We haven't played", "Tell Cy that they haven't played you?"),
    ] {
      tab.click(label)
      expect question(tab).starts_with(title)
      cancel(tab)
    }

    expect admin.open_tab("/host").texts(css(".says"))
      == ["Says they won at Kubb", "Hasn't answered"]

    tab.click("Yes, Cy won")
    answer_game(cy, bo, :withdraw)
    wait(delay)
    report_game(cy, bo, :won, at: "Darts")
    wait(delay)
    tab.click("Give them the point")
    expect tab.screen().contains("That game has changed since you saw it.") and score() == (1, 0)

    expect soon_shows(tab, "Cy says they beat you at Darts. Is that right?")
    tab.click("Yes, Cy won")
    tab.click("Give them the point")
    expect score() == (2, 0)
  })
}

test "a guardian's questions name the ward that they're playing as" {
  play(() => {
    Families { ann, bo, di, kit, .. } = families()
    report_game(di, kit, :won, at: "Kubb")
    report_game(kit, bo, :won, at: "Darts")
    tab = ann.client.open_tab("/")
    play_as(tab, "Kit")
    dispute = "That puts the game in dispute, and it scores nothing until it's settled."
    point = "That gives the Evens a point, and it's the only one between those two."
    again = "It can be reported again until the whistle."
    for (label, title, detail) in [
      ("Yes, Di won", "Did Di win their first game with Kit?", point),
      ("No, Kit won", "Did Kit beat Di?", dispute),
      ("They haven't played", "Tell Di that they haven't played Kit?", dispute),
      ("Take it back", "Take back Kit's win over Bo?", again),
    ] {
      tab.click(label)
      expect question(tab) == "{title} {detail}"
      cancel(tab)
    }

    expect stage_between(kit, di) == :reported(:even) and stage_between(kit, bo) == :reported(:odd)
  })
}

test "taking a win back asks first, and after the whistle says that it's final" {
  play(() => {
    Families { admin, ann, bo, .. } = families()
    ann.client.send(Server.games.challenge(bo.id, "Kubb"))
    tab = ann.client.open_tab(each("/", "/street/{bo.id}"))
    tab.click("I won")
    expect question(tab) == "" and stage_between(ann, bo) == :reported(:odd)
    tab.click("Take it back")
    expect question(tab)
      == "Take back your win over Bo? It can be reported again until the whistle."
    cancel(tab)
    expect stage_between(ann, bo) == :reported(:odd)

    admin.send(Server.party.blow_whistle())
    wait(15s)
    tab.click("Take it back")
    expect question(tab)
      == "Take back your win over Bo? The final whistle has gone, "
        + "so this win can't be reported again unless play is resumed."
    tab.click("Yes, take it back")
    expect open_tab("/big-screen", browser: "television").is_visible("It's a tie!")
  })
}

test "a host is asked about both players before each point" {
  play(() => {
    Families { admin, ann, bo, cy, di, .. } = families()
    start_dispute(ann, bo)
    start_dispute(cy, di)
    _ = di.client.send(Server.games.tell_hosts(cy.id, Edit.of("", "It hit the fence")))
    second = game_between(cy, di)
    desk = admin.open_tab("/host")
    desk.click("Point to Ann")
    expect question(desk) == "Did Ann beat Bo? That gives the Odds the point."
    desk.click("Yes, give the point")
    desk.click("Point to Cy")
    expect question(desk) == "Did Cy beat Di? That gives the Odds the point."
    cancel(desk)
    expect score() == (1, 0) and game_between(cy, di) == second
    expect desk.texts(css(".note")) == ["“It hit the fence”"]
  })
}

test "a host's question closes with a notice if the loser confirms the win first" {
  play(() => {
    Families { admin, di, kit, .. } = families()
    report_game(kit, di, :won)
    desk = admin.open_tab("/host")
    desk.click("Point to Kit")
    expect question(desk).starts_with("Did Kit beat Di?")
    answer_game(di, kit, :concede)
    expect becomes_true(15s, () => question(desk) == "")
    expect desk.screen().contains("Did Kit beat Di?")
    expect score() == (1, 0) and stage_between(kit, di) == :won(:odd, :loser)
  })
}

test "an accepted answer is saved once, whatever the network does" {
  play(() => {
    Families { ann, bo, .. } = families()
    report_game(ann, bo, :won, at: "Kubb")
    tab = bo.client.open_tab("/street/{ann.id}")
    tab.click("Yes, Ann won")
    tab.set_network(each(:lost_request(1), :lost_reply(1), :late_request(5s)))
    tab.click("Give them the point")
    wait(45s)
    expect tab.is_visible("Ann beat you at Kubb. Point to the Odds.") and score() == (1, 0)
    expect not tab.screen().contains("changed since")
  })
}

// ## Every button that a card can have, whatever it's called, on each screen that shows it

// Where the game between Kit and Di is shown, and to whom.
type Screen = kits_play | dis_play | kit_against_di | di_against_kit | desk | review

fn Screen.open(self, street: Families) -> BrowserTab {
  Families { admin, di, kit, .. } = street
  match self {
    :kits_play => kit.client.open_tab("/?ward={kit.id}")
    :dis_play => di.client.open_tab("/")
    :kit_against_di => kit.client.open_tab("/street/{di.id}?ward={kit.id}")
    :di_against_kit => di.client.open_tab("/street/{kit.id}")
    :desk => admin.open_tab("/host")
    :review => {
      tab = admin.open_tab("/host?tab=games")
      tab.click("Review Kit (1) and Di (4)")
      tab
    }
  }
}

table Screen.has_to_name(self) -> List<Text> {
  :kits_play or :kit_against_di => ["Di"]
  :dis_play or :di_against_kit  => ["Kit"]
  :desk or :review              => ["Kit", "Di"]
}

// Replaces their game with another that has got just as far.
fn start_again(street: Families, situation: Situation) {
  Families { admin, di, kit, .. } = street
  if game_between(kit, di) is not none { admin.send(ruling(kit, di, :throw_out)) }
  situation.arrange(kit, di)
}

fn expect_safe_tap(street: Families, situation: Situation, screen: Screen, label: Str) {
  Families { di, kit, .. } = street
  start_again(street, situation)
  (tab, before) = (screen.open(street), game_between(kit, di))
  tab.click(label)
  if situation is :challenged and label is "I won" | "Kit won" | "Call it off" {
    expect question(tab) == "" and game_between(kit, di)?.stage is none | some(:reported(_))
    return tab.close()
  }

  expect (label, game_between(kit, di)) == (label, before)
  expect question(tab) != ""
  expect label == "Throw it out" or screen.has_to_name().all(name => question(tab).contains(name))
  cancel(tab)
  expect game_between(kit, di) == before

  // "I lost" is a report, and not an answer, so it's taken whichever challenge is open.
  if label is "I lost" | "Kit lost" { return tab.close() }
  tab.click(label)
  start_again(street, situation)
  replacement = game_between(kit, di)
  tab.click(css("dialog.confirm button:is(.primary, .danger)"))
  expect game_between(kit, di) == replacement and tab.screen().contains("That game has changed")
  tab.close()
}

test "one tap at most reports a win or calls off a challenge, and every other button asks first" {
  set_time_limit(3m)
  (situation, screen) = (each(Situation.all), each(Screen.all))
  play(() => {
    street = families()
    start_again(street, situation)
    tab = screen.open(street)
    labels = tab.texts(css("article button")).filter(label => label != "Send note")
    tab.close()
    is_listed = screen is not :desk or situation is not :challenged
    expect labels.is_empty()
      == (not is_listed or (situation is :confirmed and screen is not :review))
    for label in labels { expect_safe_tap(street, situation, screen, label) }
  })
}
