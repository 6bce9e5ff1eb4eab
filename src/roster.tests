import test_tabs { css }
import server/scenarios
import ./afternoon
import ./games
import ./helpers/accounts { signed_in }
import ./helpers/neighbors { resident }
import ./helpers/playing { beat, score }
import ./main { play }
import ./players

with scenarios, test_tabs

test "someone with no phone is added by a host, who confirms their loss" {
  play(() => {
    (ann, desk) = (resident("Ann", 1), signed_in("admin").open_tab("/host?tab=roster"))
    desk.click("Add someone with no phone")
    desk.type("Name", "Gran")
    desk.type("House number", "1204")
    desk.click("Add")
    expect desk.texts(css("tbody tr:nth-child(2) td"))
      == ["Gran", "1204", "Evens", "No phone", "Edit"]
    expect ann.client.post_call(Server.players.roster()).contains(`"has_phone":false`)

    hers = ann.client.open_tab("/")
    hers.click("Play Gran")
    gran_id = ann.client.send(Server.afternoon.mine()).opponents[0].neighbor.id
    expect hers.is_disabled("Send a challenge")
    expect ann.client.send(Server.games.challenge(gran_id, "Bocce")) fails e
      and e.message.contains("no phone")
    hers.click("Bocce")
    hers.click("I won")
    expect hers.is_visible("You reported a win at Bocce. It counts once a host confirms it.")

    desk.visit("/host")
    expect desk.is_visible("Has no phone, so ask them") and score() == (0, 0)
    desk.click("Point to Ann")
    desk.click("Yes, give the point")
    expect score() == (1, 0)
  })
}

test "a host can remove a player, but not one who has a game" {
  play(() => {
    (ann, bo, cy) = (resident("Ann", 1), resident("Bo", 2), resident("Cy", 3))
    beat(ann, bo)
    host = signed_in("admin")
    expect host.send(Server.roster.remove(bo.id)) fails e and e.message.contains("have a game")
    expect ann.client.send(Server.roster.remove(cy.id)) fails e and e.kind is :forbidden

    desk = host.open_tab("/host?tab=roster")
    desk.click("Edit Cy")
    desk.click("Remove from the roster")
    desk.click("Yes, remove")
    expect desk.texts(css("tbody td:nth-child(1)")) == ["Ann", "Bo"]
    expect cy.client.open_tab("/").is_visible("Which house is yours?")
  })
}
