import test_tabs { css, open_tab }
import server/scenarios { anonymous }
import ./afternoon
import ./games
import ./helpers/accounts { join_by_form, joined, signed_in }
import ./helpers/neighbors { editing_details, resident }
import ./helpers/playing { beat, score }
import ./helpers/races { race, statuses }
import ./helpers/screens { facing, suggested }
import ./main { play }
import ./people

test "a newcomer's house number decides their side" with scenarios, test_tabs {
  (house, team) = each(("17", "Odds"), ("240", "Evens"))
  play(() => {
    tab = open_tab("/")
    join_by_form(tab, "Ann")
    tab.type("House number", house)
    tab.click("Join the {team}")
    expect tab.texts(css("h1")) == ["Ann, you're pulling for the {team}"]
  })
}

test "a house number has to be a number that a house could have" with scenarios, test_tabs {
  play(() => {
    ann = joined("Ann")
    tab = ann.open_tab("/")
    tab.type("House number", "0")
    tab.click("Join your side")
    expect tab.is_visible("Enter a house number from 1 to 999,999.")
    expect ann.send(Server.players.me()).player is none
  })
}

test "nobody joins twice, or without an account" with scenarios {
  play(() => {
    ann = resident("Ann", 1)
    joining = Server.players.join(Details { name: "Ann", house: 2, look_for: "" })
    expect ann.client.send(joining) fails e and e.message == "You've already joined, from number 1."
    expect anonymous().send(joining) fails e and e.kind is :signed_out
  })
}

test "a player can correct their house number, but not change sides once they've played"
    with scenarios, test_tabs {
  play(() => {
    (ann, bo) = (resident("Ann", 12), resident("Bo", 2))
    tab = ann.client.open_tab("/account")
    tab.type("House number", "21")
    tab.type("What to look for", "Yellow hat")
    tab.click("Save")
    expect tab.is_visible("Playing for the Odds")
    expect facing(bo, ann).is_visible("Yellow hat")

    beat(ann, bo)
    tab.type("House number", "12")
    tab.click("Save")
    expect tab.screen().contains("nobody changes sides once they have a game")
    tab.type("House number", "23")
    tab.click("Save")
    expect ann.client.send(Server.players.details(ann.id)).house == 23
  })
}

test "a player can't slip across the street just as a game with them is reported" with scenarios {
  play(() => {
    (ann, bo) = (resident("Ann", 1), resident("Bo", 2))
    moving = ann.client.new_call(editing_details(ann, house: 4))
    losing = bo.client.new_call(Server.games.report(ann.id, "Bocce", :lost))
    race([moving, losing], replies => {
      has_moved = ann.client.send(Server.players.details(ann.id)).house == 4
      expect statuses(replies) == if has_moved { [200, 400] } else { [400, 200] }
      expect score() == if has_moved { (0, 0) } else { (1, 0) }
    })
  })
}

test "only a host can change someone else's details" with scenarios {
  play(() => {
    (ann, bo) = (resident("Ann", 1), resident("Bo", 2))
    renaming = editing_details(ann, name: "Annie")
    expect bo.client.send(renaming) fails e and e.kind is :forbidden
    expect bo.client.send(Server.players.set_on_break(ann.id, true)) fails e
      and e.kind is :forbidden
    expect signed_in("admin").send(renaming).name == "Annie"
  })
}

test "someone on a break isn't suggested or challenged until they're back"
    with scenarios, test_tabs {
  play(() => {
    (ann, bo, _) = (resident("Ann", 1), resident("Bo", 2), resident("Di", 4))
    his = bo.client.open_tab("/account")
    his.click("Taking a break")
    hers = ann.client.open_tab("/")
    expect suggested(hers) == ["Di"] and facing(ann, bo).is_disabled("Send a challenge")
    expect ann.client.send(Server.games.challenge(bo.id, "Kubb")) fails e
      and e.message.contains("taking a break")

    his.click("Play")
    his.click("I'm back")
    hers.reload()
    expect suggested(hers) == ["Bo", "Di"]
  })
}

test "someone whose account is disabled is no longer suggested" with scenarios {
  play(() => {
    (ann, bo) = (resident("Ann", 1), resident("Bo", 2))
    signed_in("admin").send(Server.people.set_disabled(bo.id, true))
    expect ann.client.send(Server.afternoon.mine()).suggestions.is_empty()
  })
}
