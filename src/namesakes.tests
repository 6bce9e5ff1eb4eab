// Two players can't have the same name at the same house.
import test_tabs { BrowserTab, css }
import server/scenarios
import ../share/street { HouseNumber }
import ./games
import ./helpers/accounts { invited, joined, signed_in }
import ./helpers/neighbors { edit_details, four_neighbors, move_in, roster_of }
import ./helpers/playing { score }
import ./helpers/races { race, statuses }
import ./main { play }
import ./people
import ./players { Details }
import ./roster
import ./state { UserName }

with scenarios, test_tabs

fn details(name: UserName, house: HouseNumber) -> Details { Details { name, house, look_for: "" } }

fn is_refused(tab: BrowserTab, start: Str) -> Bool {
  tab.is_visible(
    "{start} If that's the same person, they should carry on under that entry, and can ask a host about it. If it's someone else, add something to the name, such as \"Jr\"."
  )
}

test "someone whom a host has added can't join again, and score twice against one neighbor" {
  play(() => {
    (host, (ann, _, _, _)) = (signed_in("admin"), four_neighbors())
    host.send(Server.roster.add(details("Gran Lee", 12)))
    gran = copy host.send(Server.players.roster())[4]
    ann.client.send(Server.games.report(gran.id, "Bocce", :lost))

    newcomer = joined("Lee")
    tab = newcomer.open_tab("/")
    tab.type("House number", "12")
    tab.type("Your name", " gran  LEE ")
    tab.type("How can people spot you? (optional)", "Sun hat")
    tab.click("Join the Evens")
    expect roster_of(host) == "Ann 1, Bo 2, Cy 3, Di 4, Gran Lee 12" and score() == (0, 1)
    expect is_refused(tab, "There's already a Gran Lee at number 12.")
    expect tab.value("Your name") == " gran  LEE " and tab.value("House number") == "12"
    expect tab.value("How can people spot you? (optional)") == "Sun hat"
    expect newcomer.send(Server.players.me()).name == "Lee"

    tab.type("Your name", "Gran Lee Jr")
    tab.click("Join the Evens")
    joined("Other").send(Server.players.join(details("Gran Lee", 14)))
    expect roster_of(host) == "Ann 1, Bo 2, Cy 3, Di 4, Gran Lee 12, Gran Lee Jr 12, Gran Lee 14"
  })
}

fn add_by_form(desk: BrowserTab, name: Str, house: Str) {
  desk.type("Name", name)
  desk.type("House number", house)
  desk.click("Add")
}

test "nobody is added, moved or renamed to be the same as another player" {
  play(() => {
    (host, (_, bo, _, di)) = (signed_in("admin"), four_neighbors())
    already = "There's already a Bo at number 2."
    desk = host.open_tab("/host?tab=roster")
    desk.click("Add someone with no phone")
    add_by_form(desk, "bo", "2")
    expect is_refused(desk, already)
    expect desk.value("Name") == "bo" and desk.value("House number") == "2"
    add_by_form(desk, "Bo", "6")

    desk.click(css("tbody tr:nth-child(5) button"))
    desk.type("House number", "2")
    desk.click("Save")
    expect is_refused(desk, already) and desk.value("House number") == "2"

    hers = di.client.open_tab("/account")
    hers.type("Name", "Bo")
    hers.type("House number", "2")
    hers.click("Save")
    expect is_refused(hers, already)
    expect hers.value("Name") == "Bo" and hers.value("House number") == "2"

    edit_details(bo, name: "BO")
    expect roster_of(host) == "Ann 1, BO 2, Cy 3, Di 4, Bo 6"

    host.send(Server.roster.remove(host.send(Server.players.roster())[4].id))
    host.send(Server.roster.add(details("Bo", 6)))
    expect roster_of(host) == "Ann 1, BO 2, Cy 3, Di 4, Bo 6"
  })
}

test "a refused form is taken once just its house number is put right" {
  play(() => {
    (host, _) = (signed_in("admin"), four_neighbors())
    desk = host.open_tab("/host?tab=roster")
    desk.click("Add someone with no phone")
    add_by_form(desk, "Bo", "2")
    desk.type("House number", "6")
    desk.click("Add")
    expect roster_of(host) == "Ann 1, Bo 2, Cy 3, Di 4, Bo 6"
  })
}

test "when someone joins just as a host adds them, only one is taken" {
  play(() => {
    (host, eve, _) = (signed_in("admin"), joined("Eve"), four_neighbors())
    joining = eve.new_call(Server.players.join(details("Eve", 7)))
    adding = host.new_call(Server.roster.add(details("Eve", 7)))
    race([joining, adding], replies => {
      expect statuses(replies).sorted() == [200, 400]
      expect replies.any(reply => reply.contains("already a Eve at number 7."))
      expect roster_of(host) == "Ann 1, Bo 2, Cy 3, Di 4, Eve 7"
    })
  })
}

test "inviting a player again doesn't rename them" {
  was_invited = each(false, true)
  play(() => {
    host = signed_in("admin")
    _ = move_in(if was_invited { invited("ann").0 } else { joined("ann") }, 1)
    host.send(Server.roster.add(details("Gran", 1)))
    expect host.post_call(Server.people.invite("Gran", "ann@example.com", :resident)).status()
      == 409
    expect roster_of(host) == "Gran 1, ann 1"
  })
}
