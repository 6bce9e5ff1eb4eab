import test_tabs { css, open_tab }
import server/scenarios { TestClient, anonymous }
import ./account { join_by_form, joined }
import ./main { play }

// Someone in a scene who has joined a side.
pub data Resident { id: Text, client: TestClient }

pub fn resident(name: Str, house: HouseNumber) -> Resident { move_in(joined(name), house) }

pub fn move_in(client: TestClient, house: HouseNumber) -> Resident {
  client.send(Server.players.join(house, ""))
  player = client.send(Server.players.me()).player else panic("they've just joined")
  Resident { id: player.id, client }
}

test "a newcomer's house number decides their side" with scenarios, test_tabs {
  (house, team) = each(("17", "Odds"), ("240", "Evens"))
  play(() => {
    tab = open_tab("/")
    join_by_form(tab, "Ann")
    tab.type("House number", house)
    tab.click("Join the {team}")
    expect tab.texts(css("h1")) == ["Ann, you're pulling for the {team}"]
  })
}

test "a house number has to be a number that a house could have" with scenarios, test_tabs {
  play(() => {
    ann = joined("Ann")
    tab = ann.open_tab("/")
    tab.type("House number", "0")
    tab.click("Join your side")
    expect tab.is_visible("Enter a house number from 1 to 999,999.")
    expect ann.send(Server.players.me()).player is none
  })
}

test "nobody joins twice, or without an account" with scenarios {
  play(() => {
    ann = resident("Ann", 1)
    expect ann.client.send(Server.players.join(2, "")) fails e
      and e.message == "You've already joined, from number 1."
    expect anonymous().send(Server.players.join(2, "")) fails e and e.kind is :signed_out
  })
}
