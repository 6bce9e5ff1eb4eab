import test_tabs { BrowserTab, css, open_tab }
import server/scenarios
import ./games
import ./helpers/neighbors { resident }
import ./helpers/playing { answer_game, beat, report_game }
import ./helpers/screens { shown_score, soon_shows }
import ./main { play }

with scenarios, test_tabs

fn flag_is_at(tab: BrowserTab, offset: Int) -> Bool {
  tab.attribute(css(".contest"), "transform") == "translate({offset})"
}

test "the rope follows the confirmed games, and no others" {
  play(() => {
    (ann, cy) = (resident("Ann", 1), resident("Cy", 3))
    (bo, di, ed) = (resident("Bo", 2), resident("Di", 4), resident("Ed", 6))
    tab = cy.client.open_tab("/")
    expect shown_score(tab) == ["Odds 0", "Take the strain!", "Evens 0"] and flag_is_at(tab, 0)

    cy.client.send(Server.games.challenge(ed.id, "Bocce"))
    report_game(cy, di, :won)
    report_game(cy, bo, :won)
    answer_game(bo, cy, :contest)
    beat(ann, bo)
    expect soon_shows(tab, "Odds lead by 1") and flag_is_at(tab, -27)

    beat(di, ann)
    expect soon_shows(tab, "Dead even") and flag_is_at(tab, 0)

    beat(ed, ann)
    answer_game(cy, bo, :concede)
    expect soon_shows(tab, "Evens lead by 2") and flag_is_at(tab, 44)
    expect shown_score(tab) == ["Odds 1", "Evens lead by 2", "Evens 3"]
  })
}

test "a visitor sees the score beside the sign-in form, but nobody's name" {
  play(() => {
    beat(resident("Annabel", 1), resident("Boris", 2))
    tab = open_tab("/")
    expect shown_score(tab) == ["Odds 1", "Odds lead by 1", "Evens 0"] and tab.is_visible("Sign in")
    expect not tab.screen().contains("Annabel")
  })
}
