// What the desk tells a host has to be so.
import test_tabs { css }
import server/scenarios { wait }
import ./games { report_game }
import ./household { Families, families }
import ./main { play }
import ./party
import ./people
import ./questions { cancel, question }

with scenarios, test_tabs

test "a host's desk tells their own game from their household's" {
  play(() => {
    Families { admin, ann, bo, di, kit, .. } = families()
    admin.send(Server.people.set_role(ann.id, :host))
    report_game(ann, bo, :won)
    report_game(kit, di, :won)
    desk = ann.client.open_tab("/host")
    expect desk.texts(css("article > p")) == [
      "This is your own game, so only another host can rule on it.",
      "This is your household's game, so only another host can rule on it.",
    ]
    expect desk.count(css("article button")) == 0
  })
}

test "after the whistle, Throw it out doesn't say that the two can play again" {
  play(() => {
    Families { admin, ann, bo, .. } = families()
    report_game(ann, bo, :won)
    desk = admin.open_tab("/host")
    desk.click("Throw it out")
    expect question(desk).ends_with("and the two are free to play again.")
    cancel(desk)

    admin.send(Server.party.blow_whistle())
    wait(15s)
    desk.click("Throw it out")
    expect question(desk).ends_with("and the two can't play again unless play is resumed.")
  })
}
