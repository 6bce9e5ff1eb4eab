// What the desk tells a host has to be so.
import test_tabs { BrowserTab, css }
import server/scenarios { TestClient, wait }
import ./helpers/neighbors { Families, families }
import ./helpers/playing { Situation, report_game, ruling }
import ./helpers/screens { cancel, question }
import ./main { play }
import ./party
import ./people

with scenarios, test_tabs

test "a host's desk tells their own game from their household's" {
  play(() => {
    Families { admin, ann, bo, di, kit, .. } = families()
    admin.send(Server.people.set_role(ann.id, :host))
    report_game(ann, bo, :won)
    report_game(kit, di, :won)
    desk = ann.client.open_tab("/host")
    expect desk.texts(css("article > p")) == [
      "This is your own game, so only another host can rule on it.",
      "This is your household's game, so only another host can rule on it.",
    ]
    expect desk.count(css("article button")) == 0
  })
}

test "after the whistle, Throw it out doesn't say that the two can play again" {
  play(() => {
    Families { admin, ann, bo, .. } = families()
    report_game(ann, bo, :won)
    desk = admin.open_tab("/host")
    desk.click("Throw it out")
    expect question(desk).ends_with("and the two are free to play again.")
    cancel(desk)

    admin.send(Server.party.blow_whistle())
    wait(15s)
    desk.click("Throw it out")
    expect question(desk).ends_with("and the two can't play again unless play is resumed.")
  })
}

// Opens the card of the only game, under To settle or under All games.
fn card_for(host: TestClient, is_review: Bool) -> BrowserTab {
  desk = host.open_tab(if is_review { "/host?tab=games" } else { "/host" })
  if is_review { desk.click(css("tbody button")) }
  desk
}

test "a card that a host can't rule on says whose it is, as the server's refusal does" {
  (situation, is_review) = (each(Situation.all), each(false, true))
  if not is_review and situation is :challenged | :confirmed { return }
  (is_host_odd, is_ward) = (each(true, false), each(false, true))
  play(() => {
    Families { admin, ann, bo, kit, max, .. } = families()
    (host, odd, even) = (
      if is_host_odd { copy ann } else { copy bo },
      if is_ward { kit } else { ann },
      if is_ward { max } else { bo },
    )
    admin.send(Server.people.set_role(host.id, :host))
    situation.arrange(odd, even)
    whose = if is_ward { "your household's game" } else { "your own game" }
    expect host.client.send(ruling(odd, even, :throw_out)) fails e and e.message.contains(whose)
    expect card_for(host.client, is_review).has_text(css("article"), "This is {whose},")
  })
}

type Whistle = not_yet | blown | resumed

test "Throw it out says that the two can play again just if the server then lets them" {
  (situation, is_review, whistle) = (each(Situation.all), each(false, true), each(Whistle.all))
  if not is_review and situation is :challenged | :confirmed { return }
  if situation is :challenged and whistle is not :not_yet { return }  // The whistle calls it off.
  play(() => {
    Families { admin, ann, bo, .. } = families()
    situation.arrange(ann, bo)
    if whistle is not :not_yet { admin.send(Server.party.blow_whistle()) }
    if whistle is :resumed { admin.send(Server.party.resume()) }
    desk = card_for(admin, is_review)
    desk.click("Throw it out")
    said = question(desk)
    desk.click("Yes, throw it out")
    can_play = not (report_game(ann, bo, :won) fails _)
    expect said.contains("free to play again") == can_play
    expect said.contains("can't play again") != can_play
  })
}
