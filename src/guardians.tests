// A host chooses who looks after a player, and everyone is shown who does.
import test_tabs { css }
import server/scenarios
import ./games
import ./helpers/neighbors { Families, add_gran, add_ward, families, handing_on, resident }
import ./helpers/playing { answer_game }
import ./helpers/races { race, statuses }
import ./household
import ./main { play }
import ./people
import ./players

with scenarios, test_tabs

test "neighbors and hosts see whom to find, and can challenge a ward" {
  play(() => {
    Families { admin, di, kit, .. } = families()
    tab = di.client.open_tab("/")
    expect tab.texts(css(".suggestion .guardian")) == ["With Ann"]
    tab.click("Street")
    expect tab.texts(css(".guardian")) == ["With Ann", "With Bo"]
    tab.click("Kit, with Ann: Not met yet")
    tab.click("Kubb")
    tab.click("Send a challenge")
    expect tab.is_visible("You challenged Kit to Kubb. Go and find them!")
      and tab.is_visible("With Ann")
    tab.click("I won")
    expect tab.is_visible("You reported a win at Kubb. It counts once Kit or a host confirms it.")

    expect admin.open_tab("/host").texts(css(".odd .guardian")) == ["With Ann"]
    expect admin.open_tab("/host?tab=roster").texts(css(".guardian")) == ["With Ann", "With Bo"]
    answer_game(kit, di, :concede)
    tab.click("Scores")
    expect tab.texts(css("tbody .guardian")) == ["With Ann"]
  })
}

test "a host chooses a player with an account at the same house, or nobody" {
  play(() => {
    Families { admin, ann, bo, cy, di, kit, .. } = families()
    (gran_id, al) = (add_gran(admin), resident("Al", 1))
    challenging = Server.games.challenge(gran_id, "Kubb")
    expect di.client.send(challenging) fails e and e.message.contains("no phone")
    for id in [copy cy.id, copy bo.id, copy kit.id, copy gran_id] {
      expect admin.send(handing_on(gran_id, none, id)) fails e
        and e.message == "Choose a player at number 1 who has an account."
    }

    expect admin.send(handing_on(al.id, none, ann.id)) fails e and e.kind is :invalid
    expect ann.client.send(handing_on(gran_id, none, ann.id)) fails e and e.kind is :forbidden

    desk = admin.open_tab("/host?tab=roster")
    desk.click("Edit Gran")
    expect desk.texts(css("dialog option")) == ["Nobody", "Al", "Ann"]
    desk.type("Looked after by", "Ann")
    desk.click("Save this choice")
    di.client.send(challenging)
    expect admin.send(handing_on(gran_id, none, al.id)) fails _

    desk.type("Looked after by", "Nobody")
    desk.click("Save this choice")
    expect bo.client.send(challenging) fails e and e.message.contains("no phone")
  })
}

test "a host can take someone on, but only another host can undo that" {
  play(() => {
    Families { admin, ann, kit, .. } = families()
    admin.send(Server.people.set_role(ann.id, :host))
    _ = ann.client.send(handing_on(add_gran(admin), none, ann.id))
    giving_up =
      handing_on(kit.id, ann.id, if each(false, true) { some(resident("Al", 1).id) } else { none })
    expect ann.client.send(giving_up) fails e
      and e.message == "You can't give up someone you look after. Ask another host."
    _ = admin.send(giving_up)
  })
}

test "when a guardian and a host both fill a household's last place, only one is taken" {
  play(() => {
    Families { admin, ann, .. } = families()
    for i in 0..6 { _ = add_ward(ann, "Child {i}") }
    choosing = admin.new_call(handing_on(add_gran(admin), none, ann.id))
    adding = ann.client.new_call(Server.household.add("Lu", ""))
    race([choosing, adding], replies => {
      expect statuses(replies).sorted() == [200, 400]
      expect admin.send(Server.players.roster()).count(it => it.guardian?.id == ann.id) == 8
    })
  })
}
