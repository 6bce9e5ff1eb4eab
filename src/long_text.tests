// The screens, with the longest text that people may enter. These need a layout, so they run in
// Chromium.
import calls { Edit }
import test_tabs { css }
import server/scenarios
import ./games { report_game }
import ./main { play }
import ./players { Details, resident }

with scenarios, test_tabs

const phone_width = 360

test "a long name doesn't push the answers to a report off a phone" {
  play(() => {
    (ann, bo) = (resident("Ann", 1), resident("Bo", 2))
    saved = Details { name: "Ann", house: 1, look_for: "" }
    renaming = Edit.of(saved, Details { ..saved, name: "W".repeat(100) })
    _ = ann.client.send(Server.players.update(ann.id, renaming))
    report_game(ann, bo, :won)
    tab = bo.client.open_tab("/")
    tab.resize(phone_width, 800)
    buttons = tab.bounding_boxes(css("article button"))
    expect buttons.size == 3 and buttons.all(box => box.x + box.width <= F64(phone_width))
  })
}
