// A host corrects a result.
import test_tabs { css }
import server/scenarios { kill, start, wait }
import ./helpers/accounts { signed_in }
import ./helpers/neighbors { Families, Resident, families, resident }
import ./helpers/playing { answer_game, beat, report_game, ruling, score }
import ./main { play }

with scenarios, test_tabs

test "overturning a result moves its point, and throwing it out takes the point away" {
  play(() => {
    (host, ann, bo) = (signed_in("admin"), resident("Ann", 1), resident("Bo", 2))
    beat(ann, bo)
    host.send(ruling(ann, bo, :point_to(:even)))
    expect score() == (0, 1)
    host.send(ruling(ann, bo, :throw_out))
    expect score() == (0, 0)
  })
}

test "a host finds a result in the table of games, and overturns it" {
  play(() => {
    (ann, bo, di) = (resident("Ann", 1), resident("Bo", 2), resident("Di", 4))
    beat(bo, ann)
    wait(5m)
    report_game(ann, di, :won)
    desk = signed_in("admin").open_tab("/host")
    desk.click("All games")
    expect desk.texts(css("tbody td:nth-child(1)")) == ["Ann (1) and Di (4)", "Ann (1) and Bo (2)"]
    expect desk.texts(css("tbody td:nth-child(3)")) == ["", "Bo"]
    expect desk.texts(css("tbody .badge")) == ["Unconfirmed", "Confirmed"]

    desk.click("Review Ann (1) and Bo (2)")
    desk.click("Point to Ann")
    desk.click("Yes, give the point")
    expect desk.texts(css("tbody .badge")) == ["Host's ruling", "Unconfirmed"]
    expect score() == (1, 0) and desk.count(css("dialog")) == 0
  })
}

fn results_for(reader: Resident) -> List<Text> {
  reader.client.open_tab("/scores").texts(css(".latest p"))
}

test "a corrected win is at the lawn game that its winner claimed" {
  does_ann_concede = each(false, true)
  play(() => {
    Families { admin, ann, bo, cy, .. } = families()
    report_game(ann, bo, :won, at: "Kubb")
    report_game(bo, ann, :won, at: "Bocce")
    if does_ann_concede {
      answer_game(ann, bo, :concede)
    } else {
      admin.send(ruling(ann, bo, :point_to(:even)))
    }

    expect results_for(cy) == ["Bo beat Ann at Bocce"]
    kill()
    start([])

    desk = admin.open_tab("/host?tab=games")
    for (winner, latest) in [("Ann", "Ann beat Bo at Kubb"), ("Bo", "Bo beat Ann at Bocce")] {
      desk.click("Review Ann (1) and Bo (2)")
      desk.click("Point to {winner}")
      desk.click("Yes, give the point")
      expect results_for(cy) == [latest]
    }
  })
}

test "a win that its winner never claimed is at the lawn game that was reported" {
  play(() => {
    Families { admin, ann, cy, di, .. } = families()
    report_game(cy, di, :won, at: "Darts")
    answer_game(di, cy, :concede)
    admin.send(ruling(cy, di, :point_to(:even)))
    expect results_for(ann) == ["Di beat Cy at Darts"]
  })
}
