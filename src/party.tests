import test_tabs { BrowserTab, css, open_tab }
import server/scenarios
import ./games
import ./helpers/accounts { join_by_form, sign_in_by_form, signed_in }
import ./helpers/neighbors { resident }
import ./helpers/playing { answer_game, beat, report_game, score }
import ./helpers/screens { facing, shown_score, soon_shows }
import ./main { play }
import ./referee

with scenarios, test_tabs

test "after the whistle, the winner is only declared once the reported games are settled" {
  play(() => {
    (ann, bo, di, ed) =
      (resident("Ann", 1), resident("Bo", 2), resident("Di", 4), resident("Ed", 6))
    beat(ann, bo)
    report_game(di, ann, :won)
    ann.client.send(Server.games.challenge(ed.id, "Kubb"))
    desk = signed_in("admin").open_tab("/host?tab=party")
    desk.click("Blow the whistle")
    desk.click("End it")

    hers = ann.client.open_tab("/")
    expect shown_score(hers) == ["Odds 1", "Time's up! 1 game to settle", "Evens 0"]
    expect hers.texts(css("article strong")) == ["Di"] and not hers.is_visible("Who to play next")
    hers.click("We haven't played")
    hers.click("Deny the report")
    expect shown_score(hers) == ["Odds 1", "Time's up! 1 game to settle", "Evens 0"]
    answer_game(di, ann, :withdraw)
    expect soon_shows(hers, "Odds win by 1!")
  })
}

test "after the whistle, a reported game can be confirmed, but no new one counts until play resumes" {
  play(() => {
    (host, ann, bo, di) =
      (signed_in("admin"), resident("Ann", 1), resident("Bo", 2), resident("Di", 4))
    report_game(ann, bo, :won)
    host.send(Server.party.blow_whistle())
    for late in [
      Server.games.challenge(di.id, "Kubb"),
      Server.games.report(di.id, "Kubb", :won),
      Server.games.report(di.id, "Kubb", :lost),
    ] {
      expect ann.client.send(late) fails e and e.message.contains("final whistle")
    }

    expect host.send(Server.referee.record(ann.id, di.id, "Kubb")) fails e
      and e.message.contains("final whistle")
    expect not facing(ann, di).is_visible("I won")
    report_game(bo, ann, :lost)
    expect score() == (1, 0)

    host.open_tab("/host?tab=party").click("Resume play")
    beat(di, ann)
    host.send(Server.party.blow_whistle())
    expect shown_score(ann.client.open_tab("/")) == ["Odds 1", "It's a tie!", "Evens 1"]
  })
}

test "a host names the party, and a resident can't do that or blow the whistle" {
  play(() => {
    desk = signed_in("admin").open_tab("/host?tab=party")
    desk.type("What visitors see above the score", "Maple Street, 2027")
    desk.click("Save")
    expect open_tab("/", browser: "visitor").is_visible("Maple Street, 2027")

    ann = resident("Ann", 1).client
    expect ann.send(Server.party.rename(Edit.of("Maple Street, 2027", "Odds rule"))) fails e
      and e.kind is :forbidden
    expect ann.send(each(Server.party.blow_whistle(), Server.party.resume())) fails e
      and e.kind is :forbidden
  })
}

fn sign_out(tab: BrowserTab) {
  tab.click("Your account")
  tab.click("Sign out")
}

test "the party in README.md goes as it says, in one browser" {
  play(() => {
    tab = open_tab("/")
    for (name, house, team) in [("Ann", "1", "Odds"), ("Bo", "2", "Evens")] {
      join_by_form(tab, name)
      tab.type("House number", house)
      tab.click("Join the {team}")
      if name == "Ann" { sign_out(tab) }
    }

    for label in ["Play Ann", "Kubb", "I won"] { tab.click(label) }
    expect score() == (0, 0)
    sign_out(tab)

    sign_in_by_form(tab, "ann", "a-password")
    for label in ["Yes, Bo won", "Give them the point"] { tab.click(label) }
    expect tab.is_visible("Evens lead by 1")
    sign_out(tab)

    sign_in_by_form(tab, "admin", "a-password")
    for label in ["Host", "Party", "Blow the whistle", "End it", "Scores"] { tab.click(label) }
    expect tab.is_visible("Evens win by 1!")
  })
}
