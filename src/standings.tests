import test_tabs { css, open_tab }
import server/scenarios { anonymous, wait }
import ./helpers/neighbors { Families, families, resident }
import ./helpers/playing { beat, report_game }
import ./helpers/screens { soon_shows }
import ./main { play }
import ./party

with scenarios, test_tabs

test "the standings rank games played above games won, and leave out what isn't confirmed" {
  play(() => {
    (ann, cy) = (resident("Ann", 1), resident("Cy", 3))
    (bo, di, ed, _) = (resident("Bo", 2), resident("Di", 4), resident("Ed", 6), resident("Flo", 8))
    for (winner, loser) in [
      (copy di, copy cy),
      (copy cy, copy bo),
      (copy ed, copy cy),
      (copy di, copy ann),
    ] {
      beat(winner, loser)
      wait(1m)
    }

    report_game(ann, bo, :won)
    tab = ed.client.open_tab("/")
    tab.click("Scores")
    expect tab.texts(css("dd")) == ["6", "4", "4"]
    expect tab.texts(css("tbody strong")) == ["Cy", "Di", "Ed", "Ann", "Bo"]
    expect tab.texts(css("tbody td:nth-child(2)")) == ["3", "2", "1", "1", "1"]
    expect tab.texts(css("tbody td:nth-child(3)")) == ["1", "2", "1", "0", "0"]
    expect tab.texts(css(".latest p")) == [
      "Di beat Ann at Cornhole",
      "Ed beat Cy at Cornhole",
      "Cy beat Bo at Cornhole",
      "Di beat Cy at Cornhole",
    ]
    expect anonymous().send(Server.standings.all()) fails e and e.kind is :signed_out
  })
}

test "only the eight newest results are listed" {
  play(() => {
    odds = [resident("Ann", 1), resident("Cy", 3), resident("Ed", 5)]
    evens = [resident("Bo", 2), resident("Di", 4), resident("Flo", 6)]
    for winner in odds {
      for loser in evens { beat(winner, loser) }
    }

    listed = odds[0].client.open_tab("/scores").texts(css(".latest p"))
    expect listed.size == 8 and listed[7] == "Ann beat Di at Cornhole"
  })
}

test "the points that are up for grabs are left unscored after the whistle" {
  play(() => {
    Families { admin, ann, bo, cy, di, .. } = families()
    beat(ann, bo)
    report_game(cy, di, :won)
    tab = ann.client.open_tab("/scores")
    expect tab.texts(css("dt, dd")) == ["Players", "6", "Points scored", "1", "Up for grabs", "8"]
    admin.send(Server.party.blow_whistle())
    tab.reload()
    expect tab.texts(css("dt, dd")) == ["Players", "6", "Points scored", "1", "Left unscored", "8"]
  })
}

test "the standings say so when there are no results" {
  play(() => {
    tab = resident("Ann", 1).client.open_tab("/scores")
    expect tab.texts(css("dd")) == ["1", "0", "0"]
    expect tab.is_visible("Results appear here as they're confirmed.")
  })
}

test "the big screen follows the score with nobody signed in" {
  play(() => {
    television = open_tab("/big-screen")
    expect television.is_visible("Take the strain!")
    beat(resident("Bo", 2), resident("Ann", 1))
    expect soon_shows(television, "Evens lead by 1")
  })
}
