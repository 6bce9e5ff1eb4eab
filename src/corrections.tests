// Which lawn game a win is at, when a host corrects a result.
import test_tabs { css }
import server/scenarios { kill, start }
import ./helpers/neighbors { Families, Resident, families }
import ./helpers/playing { answer_game, report_game, ruling }
import ./main { play }

with scenarios, test_tabs

fn results_for(reader: Resident) -> List<Text> {
  reader.client.open_tab("/scores").texts(css(".latest p"))
}

test "a corrected win is at the lawn game that its winner claimed" {
  does_ann_concede = each(false, true)
  play(() => {
    Families { admin, ann, bo, cy, .. } = families()
    report_game(ann, bo, :won, at: "Kubb")
    report_game(bo, ann, :won, at: "Bocce")
    if does_ann_concede {
      answer_game(ann, bo, :concede)
    } else {
      admin.send(ruling(ann, bo, :point_to(:even)))
    }

    expect results_for(cy) == ["Bo beat Ann at Bocce"]
    kill()
    start([])

    desk = admin.open_tab("/host?tab=games")
    for (winner, latest) in [("Ann", "Ann beat Bo at Kubb"), ("Bo", "Bo beat Ann at Bocce")] {
      desk.click("Review Ann (1) and Bo (2)")
      desk.click("Point to {winner}")
      desk.click("Yes, give the point")
      expect results_for(cy) == [latest]
    }
  })
}

test "a win that its winner never claimed is at the lawn game that was reported" {
  play(() => {
    Families { admin, ann, cy, di, .. } = families()
    report_game(cy, di, :won, at: "Darts")
    answer_game(di, cy, :concede)
    admin.send(ruling(cy, di, :point_to(:even)))
    expect results_for(ann) == ["Di beat Cy at Darts"]
  })
}
