// The hosts' desk: the dialogs that its tables open, and what its cards say.
import test_tabs { BrowserTab, css }
import server/scenarios { TestClient, becomes_true, start, wait }
import ../share/street { HouseNumber }
import ./games
import ./helpers/accounts { signed_in }
import ./helpers/neighbors { Families, families, move_in, resident }
import ./helpers/playing { Situation, answer_game, beat, report_game, ruling, score }
import ./helpers/screens { cancel, question, soon_shows }
import ./main { play }
import ./party
import ./people
import ./referee
import ./roster

with scenarios, test_tabs

// ## The dialogs that a host opens from a row of a table, while other people change those rows

test "a review closes for good when its game is taken back" {
  play(() => {
    (ann, bo) = (resident("Ann", 1), resident("Bo", 2))
    report_game(ann, bo, :won)
    desk = signed_in("admin").open_tab("/host?tab=games")
    desk.click("Review Ann (1) and Bo (2)")
    answer_game(ann, bo, :withdraw)
    expect soon_shows(desk, "Nobody has played yet.") and desk.count(css("dialog")) == 0
    report_game(bo, ann, :won)
    expect soon_shows(desk, "Unconfirmed") and desk.count(css("dialog")) == 0
  })
}

// Opens the dialog of a table's only row, and then has that row removed and brought back.
fn expect_only_host_opens_dialog(address: Str, remove_row: fn(), bring_back: fn()) {
  desk = signed_in("admin").open_tab(address)
  button = css("tbody button")
  desk.click(button)
  expect desk.count(css("dialog")) == 1

  remove_row()
  expect becomes_true(15s, () => desk.count(css("dialog")) == 0) and desk.count(button) == 0
  bring_back()
  expect becomes_true(15s, () => desk.count(button) == 1)
  expect desk.count(css("dialog")) == 0

  desk.click(button)
  expect desk.count(css("dialog")) == 1
}

type Ending = called_off | thrown_out | whistle
type Start = challenge | report | concede | record

test "however a game goes and another comes, only the host opens its review" {
  (ending, start) = (each(Ending.all), each(Start.all))
  play(() => {
    (host, ann, bo) = (signed_in("admin"), resident("Ann", 1), resident("Bo", 2))
    ann.client.send(Server.games.challenge(bo.id, "Kubb"))
    expect_only_host_opens_dialog(
      "/host?tab=games",
      () => match ending {
        :called_off => answer_game(bo, ann, :withdraw)
        :thrown_out => host.send(ruling(ann, bo, :throw_out))
        :whistle => {
          host.send(Server.party.blow_whistle())
          host.send(Server.party.resume())
        }
      },
      () => match start {
        :challenge => bo.client.send(Server.games.challenge(ann.id, "Bocce"))
        :report => report_game(ann, bo, :won)
        :concede => beat(ann, bo)
        :record => host.send(Server.referee.record(bo.id, ann.id, "Bocce"))
      },
    )
  })
}

test "when a player is removed and joins again, only the host opens their details" {
  house: HouseNumber = each(1, 2)
  play(() => {
    ann = resident("Ann", 1)
    expect_only_host_opens_dialog(
      "/host?tab=roster",
      () => signed_in("admin").send(Server.roster.remove(ann.id)),
      () => { _ = move_in(ann.client, house) },
    )
  })
}

// ## What the desk tells a host has to be so

test "a review says how each player stands, from a challenge to a result that's thrown out" {
  play(() => {
    Families { admin, di, kit, .. } = families()
    Situation.challenged.arrange(di, kit)
    desk = admin.open_tab("/host?tab=games")
    desk.click("Review Kit (1) and Di (4)")
    expect desk.texts(css(".says")) == ["Was challenged", "Sent a challenge at Kubb"]
    desk.click("Point to Kit")
    desk.click("Yes, give the point")

    desk.click("Review Kit (1) and Di (4)")
    expect desk.texts(css(".says")) == ["Won at Kubb", "Lost"]
    expect desk.texts(css("article button")) == ["Point to Di", "Throw it out"]
    desk.click("Throw it out")
    desk.click("Yes, throw it out")
    expect desk.is_visible("The game has been thrown out.") and score() == (0, 0)
  })
}

test "a host's desk tells their own game from their household's" {
  play(() => {
    Families { admin, ann, bo, di, kit, .. } = families()
    admin.send(Server.people.set_role(ann.id, :host))
    report_game(ann, bo, :won)
    report_game(kit, di, :won)
    desk = ann.client.open_tab("/host")
    expect desk.texts(css("article > p")) == [
      "This is your own game, so only another host can rule on it.",
      "This is your household's game, so only another host can rule on it.",
    ]
    expect desk.count(css("article button")) == 0
  })
}

test "after the whistle, Throw it out doesn't say that the two can play again" {
  play(() => {
    Families { admin, ann, bo, .. } = families()
    report_game(ann, bo, :won)
    desk = admin.open_tab("/host")
    desk.click("Throw it out")
    expect question(desk).ends_with("and the two are free to play again.")
    cancel(desk)

    admin.send(Server.party.blow_whistle())
    wait(15s)
    desk.click("Throw it out")
    expect question(desk).ends_with("and the two can't play again unless play is resumed.")
  })
}

// Opens the card of the only game, under To settle or under All games.
fn card_for(host: TestClient, is_review: Bool) -> BrowserTab {
  desk = host.open_tab(if is_review { "/host?tab=games" } else { "/host" })
  if is_review { desk.click(css("tbody button")) }
  desk
}

test "a card that a host can't rule on says whose it is, as the server's refusal does" {
  (situation, is_review) = (each(Situation.all), each(false, true))
  if not is_review and situation is :challenged | :confirmed { return }
  (is_host_odd, is_ward) = (each(true, false), each(false, true))
  play(() => {
    Families { admin, ann, bo, kit, max, .. } = families()
    (host, odd, even) = (
      if is_host_odd { copy ann } else { copy bo },
      if is_ward { kit } else { ann },
      if is_ward { max } else { bo },
    )
    admin.send(Server.people.set_role(host.id, :host))
    situation.arrange(odd, even)
    whose = if is_ward { "your household's game" } else { "your own game" }
    expect host.client.send(ruling(odd, even, :throw_out)) fails e and e.message.contains(whose)
    expect card_for(host.client, is_review).has_text(css("article"), "This is {whose},")
  })
}

type Whistle = not_yet | blown | resumed

test "Throw it out says that the two can play again just if the server then lets them" {
  (situation, is_review, whistle) = (each(Situation.all), each(false, true), each(Whistle.all))
  if not is_review and situation is :challenged | :confirmed { return }
  if situation is :challenged and whistle is not :not_yet { return }  // The whistle calls it off.
  play(() => {
    Families { admin, ann, bo, .. } = families()
    situation.arrange(ann, bo)
    if whistle is not :not_yet { admin.send(Server.party.blow_whistle()) }
    if whistle is :resumed { admin.send(Server.party.resume()) }
    desk = card_for(admin, is_review)
    desk.click("Throw it out")
    said = question(desk)
    desk.click("Yes, throw it out")
    can_play = not (report_game(ann, bo, :won) fails _)
    expect said.contains("free to play again") == can_play
    expect said.contains("can't play again") != can_play
  })
}
