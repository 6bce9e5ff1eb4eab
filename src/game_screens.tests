// Two neighbors play a game, each on their own phone.
import test_tabs { css }
import server/scenarios { wait }
import ./games
import ./helpers/accounts { signed_in }
import ./helpers/neighbors { player_id_of, resident }
import ./helpers/playing { report_game, stage_between }
import ./helpers/screens { facing, soon_shows }
import ./main { play }
import ./players { Details }
import ./roster

with scenarios, test_tabs

test "a challenge is played, reported by the winner and confirmed by the loser" {
  play(() => {
    (ann, bo) = (resident("Ann", 1), resident("Bo", 2))
    (hers, his) = (facing(ann, bo), facing(bo, ann))
    hers.click("Bocce")
    hers.click("Send a challenge")
    expect hers.is_visible("You challenged Bo to Bocce. Go and find them!")
    expect soon_shows(his, "Ann challenges you to Bocce!")

    hers.click("I won")
    expect hers.texts(css("article button")) == ["Take it back"]
    expect soon_shows(his, "Ann says they beat you at Bocce. Is that right?")
    his.click("Yes, Ann won")
    his.click("Give them the point")
    expect his.is_visible("Ann beat you at Bocce. Point to the Odds.")
    expect soon_shows(hers, "You beat Bo at Bocce. Point to the Odds!")
    expect hers.count(css("article button")) == 0
  })
}

test "a report needs a game's name, and a loser is asked before the point is given" {
  play(() => {
    (ann, bo) = (resident("Ann", 1), resident("Bo", 2))
    tab = facing(ann, bo)
    tab.click("I lost")
    expect tab.is_visible("Name the game, in up to 40 characters.")
    tab.type("Which game?", "Egg toss")
    tab.click("I lost")
    tab.click("Cancel")
    expect stage_between(ann, bo) is none
    tab.click("I lost")
    tab.click("Give them the point")
    expect tab.is_visible("Bo beat you at Egg toss. Point to the Evens.")
  })
}

test "Enter doesn't report a win against someone who is on a break" {
  play(() => {
    (ann, bo) = (resident("Ann", 1), resident("Bo", 2))
    bo.client.send(Server.players.set_on_break(bo.id, true))
    tab = facing(ann, bo)
    tab.type("Which game?", "Egg toss")
    tab.press("enter")
    expect stage_between(ann, bo) is none
    tab.click("I lost")
    tab.click("Give them the point")
    expect tab.is_visible("Bo beat you at Egg toss. Point to the Evens.")
  })
}

type Availability = playing | on_break | no_phone

// Adds Bo to the even side, and returns his id.
fn add_bo(availability: Availability) -> Text {
  host = signed_in("admin")
  if availability is :no_phone {
    host.send(Server.roster.add(Details { name: "Bo", house: 2, look_for: "" }))
  } else {
    bo = resident("Bo", 2)
    bo.client.send(Server.players.set_on_break(bo.id, availability is :on_break))
  }

  player_id_of(host, "Bo")
}

test "only a button that says so gives a result, and Enter at most sends a challenge" {
  availability = each(Availability.all)
  play(() => {
    (ann, bo_id) = (resident("Ann", 1), add_bo(availability))
    tab = ann.client.open_tab("/street/{bo_id}")
    if each(true, false) { tab.click("Kubb") } else { tab.type("Which game?", "Egg toss") }
    tab.press_in("Which game?", "enter")
    expect tab.count(css("dialog")) == 0
    expect ann.client.send(Server.games.opponent(bo_id)).game?.stage
      == if availability is :playing { some(:challenged(:odd)) } else { none }
  })
}

test "two claims that cross on the way become a dispute, which either player can concede" {
  play(() => {
    (ann, bo) = (resident("Ann", 1), resident("Bo", 2))
    tab = facing(ann, bo)
    tab.click("Kubb")
    tab.set_network(:late_request(2s))
    tab.click("I won")
    report_game(bo, ann, :won)
    expect soon_shows(tab, "You both say you won. A host will settle it.")
    tab.set_network(:ok)
    tab.click("Concede")
    tab.click("Give them the point")
    expect soon_shows(tab, "Bo beat you at Cornhole. Point to the Evens.")
  })
}

test "a player who disagrees with a report says that they won" {
  play(() => {
    (ann, bo) = (resident("Ann", 1), resident("Bo", 2))
    report_game(ann, bo, :won)
    tab = facing(bo, ann)
    expect tab.texts(css("article button")) == ["Yes, Ann won", "No, I won", "We haven't played"]
    tab.click("No, I won")
    tab.click("Claim the win")
    expect stage_between(ann, bo) == :disputed(:odd, :also_won("Cornhole"))
  })
}

test "a report against the wrong neighbor is denied, and taken back" {
  play(() => {
    (ann, bo) = (resident("Ann", 1), resident("Bo", 2))
    report_game(ann, bo, :won)
    his = facing(bo, ann)
    his.click("We haven't played")
    his.click("Deny the report")
    tab = facing(ann, bo)
    expect tab.is_visible("Bo says you two haven't played. A host will settle it.")
    tab.click("Take it back")
    tab.click("Yes, take it back")
    expect tab.is_visible("Send a challenge")
  })
}

test "a win is reported once, whatever the network does" {
  play(() => {
    (ann, bo) = (resident("Ann", 1), resident("Bo", 2))
    tab = facing(ann, bo)
    tab.click("Bocce")
    tab.set_network(each(:lost_request(1), :lost_reply(1), :repeat(5s)))
    tab.click("I won")
    wait(45s)
    expect tab.is_visible("You reported a win at Bocce. It counts once Bo or a host confirms it.")
    expect not tab.screen().contains("already reported")
  })
}
