import test_tabs { css }
import server/scenarios { becomes_true }
import ./games
import ./helpers/neighbors { resident }
import ./helpers/playing { answer_game, beat, report_game }
import ./helpers/screens { soon_shows, suggested }
import ./main { play }

with scenarios, test_tabs

test "suggestions are unmet neighbors across the street: the least busy, and then the nearest" {
  play(() => {
    (ann, cy) = (resident("Ann", 21), resident("Cy", 23))
    (bo, di) = (resident("Bo", 2), resident("Di", 20))
    (ed, flo, gus) = (resident("Ed", 24), resident("Flo", 30), resident("Gus", 60))
    tab = ann.client.open_tab("/")
    expect suggested(tab) == ["Di", "Ed", "Flo"]

    beat(cy, di)
    beat(ann, ed)
    report_game(flo, ann, :won)
    tab.reload()
    expect suggested(tab) == ["Bo", "Gus", "Di"]
    expect tab.texts(css(".suggestion .badge"))
      == ["Hasn't played yet", "Hasn't played yet", "1 game so far"]

    for neighbor in [bo, di, gus] { ann.client.send(Server.games.challenge(neighbor.id, "Kubb")) }
    expect soon_shows(tab, "You've met everyone who's out to play. Look again when more arrive.")
  })
}

test "the first player to join is told so, until someone joins the other side" {
  play(() => {
    tab = resident("Ann", 1).client.open_tab("/")
    expect tab.is_visible("Nobody has joined the Evens yet. Go and knock on a door!")
    _ = resident("Bo", 2)
    expect soon_shows(tab, "You've played 0 of 1 neighbor across the street, and won 0.")
    tab.click("Play Bo")
    expect tab.texts(css("h1")) == ["You against Bo"]
  })
}

test "a player's screen lists their open games and their results, and nobody else's" {
  play(() => {
    (ann, cy) = (resident("Ann", 1), resident("Cy", 3))
    (bo, di) = (resident("Bo", 2), resident("Di", 4))
    (ed, flo) = (resident("Ed", 6), resident("Flo", 8))
    beat(di, ann)
    beat(ann, bo)
    beat(cy, ed)
    report_game(flo, ann, :won)
    report_game(ann, ed, :won)
    tab = ann.client.open_tab("/")
    expect tab.is_visible("You've played 2 of 4 neighbors across the street, and won 1.")
    expect tab.texts(css("article strong")) == ["Flo", "Ed"]
    expect tab.texts(css(".results :is(strong, .badge)")) == ["Bo", "You won", "Di", "You lost"]

    tab.click("Yes, Flo won")
    tab.click("Give them the point")
    expect tab.is_visible("You've played 3 of 4 neighbors across the street, and won 1.")
    answer_game(ed, ann, :concede)
    expect soon_shows(tab, "You've played 4 of 4 neighbors across the street, and won 2.")
    expect tab.count(css("article")) == 0
  })
}

test "the street lists each side by house, with how you stand with each opponent" {
  play(() => {
    (ann, _, _) = (resident("Ann", 11), resident("Cy", 3), resident("Abe", 11))
    (bo, di, ed) = (resident("Bo", 10), resident("Di", 4), resident("Ed", 6))
    (flo, gus, _) = (resident("Flo", 8), resident("Gus", 12), resident("Hal", 14))
    beat(ann, bo)
    beat(di, ann)
    report_game(ed, ann, :won)
    report_game(ann, flo, :won)
    gus.client.send(Server.games.challenge(ann.id, "Kubb"))

    tab = ann.client.open_tab("/")
    tab.click("Street")
    expect tab.texts(css("h2")) == ["Odds 3 players", "Evens 6 players"]
    expect tab.texts(css(".sidewalk.odd :is(.plate, .person)")) == ["3", "Cy", "11", "Abe", "Ann"]
    expect tab.texts(css(".sidewalk.even strong")) == ["Di", "Ed", "Flo", "Bo", "Gus", "Hal"]
    expect tab.texts(css(".sidewalk .badge"))
      == ["You lost", "Please confirm", "Unconfirmed", "You won", "Game on", "Not met yet"]

    answer_game(flo, ann, :contest)
    expect soon_shows(tab, "Flo: Disputed")

    tab.type("Search", "12")
    expect tab.texts(css(".sidewalk strong")) == ["Gus"]
    tab.type("Search", "zed")
    expect tab.is_visible("Nobody on the street matches that.")
    tab.type("Search", "hal")
    tab.click("Hal: Not met yet")
    expect tab.texts(css("h1")) == ["You against Hal"]
  })
}

test "every screen counts the challenges and reports that are waiting for the player" {
  play(() => {
    (bo, ann, cy) = (resident("Bo", 2), resident("Ann", 1), resident("Cy", 3))
    (ed, gus) = (resident("Ed", 5), resident("Gus", 7))
    tab = bo.client.open_tab("/account")
    expect tab.count(css(".waiting-count")) == 0
    report_game(bo, ed, :won)
    beat(gus, bo)
    report_game(ann, bo, :won)
    cy.client.send(Server.games.challenge(bo.id, "Kubb"))
    expect becomes_true(15s, () => tab.texts(css(".waiting-count")) == ["2 waiting for you"])
    answer_game(bo, ann, :deny)
    expect becomes_true(15s, () => tab.texts(css(".waiting-count")) == ["1 waiting for you"])
  })
}
