// A household plays from one phone.
import test_tabs { BrowserTab, css }
import server/scenarios { anonymous, becomes_true, kill, start }
import ./games
import ./helpers/accounts { signed_in }
import ./helpers/neighbors { Families, add_gran, add_ward, families, handing_on, resident }
import ./helpers/playing {
  Situation, answer_game, beat, report_game, score, stage_between, start_dispute,
}
import ./helpers/screens { facing, play_as, soon_shows, suggested }
import ./main { play }
import ./people
import ./scores
import ./standings

with scenarios, test_tabs

fn count_on_play(tab: BrowserTab) -> List<Text> { tab.texts(css("nav .waiting-count")) }

test "two households play their games, and no host does anything" {
  play(() => {
    Families { ann, bo, cy, di, kit, max, .. } = families()
    hers = ann.client.open_tab("/")
    play_as(hers, "Kit")
    hers.click("Play Max")
    hers.click("Kubb")
    hers.click("Send a challenge")
    expect hers.is_visible("Kit challenged Max to Kubb. Go and find them!")
    report_game(di, ann, :won, at: "Bocce")
    report_game(di, kit, :won, at: "Darts")
    his = bo.client.open_tab("/")
    expect count_on_play(his) == ["1 waiting for you"]
    expect his.texts(css("[role=tab]")) == ["Bo", "Max 1 waiting for you"]

    hers.click("Find another opponent")
    expect becomes_true(15s, () => count_on_play(hers) == ["2 waiting for you"])
    expect hers.texts(css("[role=tab]")) == ["Ann 1 waiting for you", "Kit 1 waiting for you"]
    expect hers.is_visible("Di says they beat Kit at Darts. Is that right?")
    hers.click("Yes, Di won")
    hers.click("Give them the point")
    hers.click("Kit won")
    play_as(his, "Max")
    his.click("Yes, Kit won")
    his.click("Give them the point")

    for is_restarted in [false, true] {
      if is_restarted {
        kill()
        start([])
      }

      expect score() == (1, 1) and anonymous().send(Server.scores.board()).unsettled == 1
      ranking = ann.client.send(Server.standings.all()).ranking.filter(it => it.neighbor.house == 1)
      expect ranking.map(it => "{it.neighbor.name} {it.played} {it.won}") == ["Kit 2 1", "Ann 0 0"]
      hers.reload()
      expect hers.is_visible("Kit has played 2 of 3 neighbors across the street, and won 1.")
      expect suggested(hers) == ["Bo"]
        and hers.texts(css(".results .badge")) == ["Kit won", "Kit lost"]
      expect report_game(kit, max, :won) fails e and e.message.contains("already scored")
      expect report_game(kit, cy, :won) fails e and e.message.contains("same side")
    }
  })
}

test "each of two tabs acts for the player that it names, from screen to screen" {
  play(() => {
    Families { ann, di, kit, .. } = families()
    (first, second) = (ann.client.open_tab("/street"), ann.client.open_tab("/street"))
    play_as(second, "Kit")
    for link in ["Scores", "Street", "Play"] { second.click(css("nav a", text: link)) }
    second.click("Played someone else?")
    for tab in [first, second] {
      tab.click("Di: Not met yet")
      tab.click("Kubb")
    }

    expect first.is_visible("Playing as Ann") and second.is_visible("Kit against Di")
    first.click("I won")
    second.click("Kit lost")
    expect second.is_visible("Did Di win their first game with Kit?")
    second.click("Give them the point")
    expect stage_between(ann, di) == :reported(:odd)
      and stage_between(kit, di) == :won(:even, :loser)

    second.click("Street")
    second.type("Search", "Di")
    expect second.texts(css(".sidewalk .badge")) == ["Kit lost"]
    play_as(second, "Ann")
    expect second.texts(css(".sidewalk .badge")) == ["Unconfirmed"]
  })
}

test "a note that's begun for one player isn't sent for another" {
  play(() => {
    Families { ann, di, kit, .. } = families()
    for player in [copy ann, copy kit] { start_dispute(player, di) }
    tab = if each(true, false) { ann.client.open_tab("/") } else { facing(ann, di) }
    tab.type("Tell the hosts what happened", "About my own game")
    play_as(tab, "Kit")
    expect tab.is_visible("Kit and Di both say they won. A host will settle it.")
    expect tab.value("Tell the hosts what happened") == ""
    tab.type("Tell the hosts what happened", "About his")
    tab.click("Send note")
    expect ann.client.send(Server.games.opponent(di.id, kit.id)).my_note == "About his"
    expect ann.client.send(Server.games.opponent(di.id)).my_note == ""
  })
}

test "a ward's card names them at each stage" {
  play(() => {
    Families { ann, di, kit, .. } = families()
    tab = ann.client.open_tab("/street/{di.id}?ward={kit.id}")
    di.client.send(Server.games.challenge(kit.id, "Kubb"))
    expect soon_shows(tab, "Di challenges Kit to Kubb!")
    tab.click("Kit won")
    expect tab.is_visible("Kit reported a win at Kubb. It counts once Di or a host confirms it.")
    answer_game(di, kit, :deny)
    expect soon_shows(tab, "Di says they and Kit haven't played. A host will settle it.")
    answer_game(di, kit, :concede)
    expect soon_shows(tab, "Kit beat Di at Kubb. Point to the Odds!")
  })
}

test "a ward's dispute and note go to their new guardian, and an old screen can't concede" {
  play(() => {
    Families { admin, ann, di, .. } = families()
    gran_id = add_gran(admin)
    di.client.send(Server.games.report(gran_id, "Darts", :won))
    _ = admin.send(handing_on(gran_id, none, ann.id))
    hers = ann.client.open_tab("/")
    expect count_on_play(hers) == ["1 waiting for you"]
    play_as(hers, "Gran")
    expect hers.texts(css("article button"))
      == ["Yes, Di won", "No, Gran won", "They haven't played"]
    hers.click("They haven't played")
    hers.click("Deny the report")
    hers.type("Tell the hosts what happened", "She was asleep")
    hers.click("Send note")

    // Her concession is still on its way when Al takes over.
    al = resident("Al", 1)
    hers.click("Concede")
    hers.set_network(:late_request(5s))
    hers.click("Give them the point")
    _ = admin.send(handing_on(gran_id, ann.id, al.id))
    scenarios.wait(20s)
    expect hers.texts(css("h1")) == ["You don't look after that player."] and score() == (0, 0)
    hers.set_network(:ok)
    hers.click("Back to the party")
    expect soon_shows(hers, "Playing as Ann") and hers.count(css("article")) == 0

    his = al.client.open_tab("/")
    play_as(his, "Gran")
    expect his.is_visible(
      "Di reported a win at Darts, but Gran says they haven't played. A host will settle it."
    )
    expect his.value("Tell the hosts what happened") == "She was asleep"
    his.click("Concede")
    his.click("Give them the point")
    expect score() == (0, 1)
  })
}

test "from Play, a player adds someone, keeps their details, and removes them" {
  play(() => {
    (ann, bo) = (resident("Ann", 1), resident("Bo", 2))
    tab = ann.client.open_tab("/")
    expect tab.count(css("[role=tab]")) == 0
    tab.click("Add someone from your house")
    tab.type("Name", " ann ")
    tab.type("How can people spot them? (optional)", "Red cap")
    tab.click("Add")
    expect tab.screen().contains("There's already a Ann at number 1.")
      and tab.value("Name") == " ann "
    tab.type("Name", "Kit")
    tab.click("Add")
    expect bo.client.open_tab("/").texts(css(".suggestion small")) == ["With Ann", "Red cap"]

    play_as(tab, "Kit")
    tab.click("Edit Kit")
    tab.click("Taking a break")
    tab.type("Name", "Kitty")
    tab.type("House number", "5")
    tab.click("Save")
    expect tab.is_visible("Kit lives with Ann, and can't be moved alone.")
      and tab.value("House number") == "5"
    tab.type("House number", "1")
    tab.click("Save")
    tab.click("Close")
    expect tab.texts(css("h1")) == ["Kitty is pulling for the Odds"]
    expect tab.is_visible("Kitty is taking a break, so nobody is being sent their way.")
    expect suggested(bo.client.open_tab("/")) == ["Ann"]
    tab.click("They're back")
    expect suggested(bo.client.open_tab("/")) == ["Ann", "Kitty"]

    tab.click("Edit Kitty")
    tab.click("Remove from the roster")
    tab.click("Yes, remove")
    expect tab.texts(css("h1")) == ["Ann, you're pulling for the Odds"]
      and tab.count(css("[role=tab], dialog")) == 0
  })
}

test "a household stays on its break when its account is enabled, until each member is back" {
  play(() => {
    Families { admin, ann, di, kit, .. } = families()
    for is_disabled in [true, false] { admin.send(Server.people.set_disabled(ann.id, is_disabled)) }
    expect admin.open_tab("/host?tab=roster").texts(css("tbody td:nth-child(4)"))[..2]
      == ["On a break", "On a break"]
    expect suggested(di.client.open_tab("/")) == ["Cy"]
    expect facing(di, kit).is_visible("Kit is taking a break, so save your challenge for later.")

    hers = signed_in("Ann").open_tab("/", browser: "Ann's")
    expect hers.is_visible("You're taking a break, so nobody is being sent your way.")
    hers.click("I'm back")
    expect suggested(di.client.open_tab("/")) == ["Cy", "Ann"]
  })
}

test "Play's headings and notices name a ward, and call the user you" {
  play(() => {
    Families { ann, bo, di, kit, max, .. } = families()
    for player in [copy ann, copy kit] {
      beat(player, bo)
      beat(max, player)
      Situation.denied.arrange(di, player)
    }

    tab = ann.client.open_tab("/")
    for (name, whose, has_met, says) in [
      ("Ann", "Your", "You've met", "you say you"),
      ("Kit", "Kit's", "Kit has met", "Kit says they"),
    ] {
      play_as(tab, name)
      expect tab.texts(css("h2"))[..3]
        == ["{whose} open games", "Who to play next", "{whose} results"]
      expect tab.attribute(css("article"), "aria-label") == "{whose} game with Di"
      expect tab.is_visible("{has_met} everyone who's out to play. Look again when more arrive.")
      expect tab.has_text(
        css(".story"),
        "Di reported a win at Cornhole, but {says} haven't played.",
      )
    }
  })
}

test "a ninth ward, or the removal of one who has a game, is refused with the reason" {
  play(() => {
    Families { ann, di, kit, .. } = families()
    for i in 0..7 { _ = add_ward(ann, "Child {i}") }
    report_game(di, kit, :won)
    tab = ann.client.open_tab("/")
    tab.click("Add someone from your house")
    tab.type("Name", "Lu")
    tab.click("Add")
    expect tab.is_visible("One player can look after eight others at most.")
      and tab.value("Name") == "Lu"
    tab.click("Cancel")

    play_as(tab, "Kit")
    tab.click("Edit Kit")
    tab.click("Remove from the roster")
    tab.click("Yes, remove")
    expect tab.screen().contains("Kit has a game or a challenge, so can't be removed.")
    tab.click("Close")
    expect tab.is_visible("Playing as Kit")
  })
}

test "a large household's names wrap on a phone with no gap between the rows" {
  play(() => {
    ann = families().ann
    christophers = List.filled_by(7, i => "Christopher {i + 1}")
    for name in christophers { _ = add_ward(ann, name) }
    tab = ann.client.open_tab("/")
    tab.resize(390, 800)
    boxes = tab.bounding_boxes(css("[role=tab]"))
    expect boxes.size == 9 and boxes[8].y > boxes[0].y
    expect boxes.all(box => box.x + box.width <= 390.0 and box.height >= 44.0)
    for i in 1..9 {
      expect boxes[i].y == boxes[i - 1].y or boxes[i].y == boxes[i - 1].y + boxes[i - 1].height
    }

    for name in christophers + ["Kit", "Ann"] { play_as(tab, name) }
  })
}
