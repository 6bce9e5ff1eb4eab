// The screens, with the longest text that people may enter. These need a layout, so they run in
// Chromium.
import calls { Edit }
import test_tabs { BrowserTab, css, open_tab }
import server/scenarios
import ../share/street { HouseNumber }
import ./games
import ./helpers/accounts { joined, signed_in }
import ./helpers/neighbors { Resident, add_ward, edit_details, resident }
import ./helpers/playing { answer_game, report_game }
import ./main { play }
import ./party
import ./players

with scenarios, test_tabs

const phone_width = 360

// W is about the widest letter, and a word of them has nowhere to break.
fn longest(size: Int) -> Text { "W".repeat(size) }

test "a long name doesn't push the answers to a report off a phone" {
  play(() => {
    (ann, bo) = (resident("Ann", 1), resident("Bo", 2))
    edit_details(ann, name: longest(100))
    report_game(ann, bo, :won)
    tab = bo.client.open_tab("/")
    tab.resize(phone_width, 800)
    buttons = tab.bounding_boxes(css("article button"))
    expect buttons.size == 3 and buttons.all(box => box.x + box.width <= F64(phone_width))
  })
}

fn wordy_resident(name: Str, house: HouseNumber) -> Resident {
  player = resident(name, house)
  edit_details(player, name: longest(100), look_for: longest(80))
  player
}

// A table may scroll sideways, inside its own box.
fn is_spilling(tab: BrowserTab) -> Bool {
  boxes = [css("html"), css(".card"), css("dialog")]
  boxes.any(box => tab.count(box) > 0 and tab.overflows_horizontally(box))
}

test "every screen fits its window, with the longest names, games and notes" {
  set_time_limit(3m)
  play(() => {
    (host, me) = (signed_in("admin"), wordy_resident("Me", 999_999))
    rivals = List.filled_by(7, i => wordy_resident("Rival{i}", 999_998 - 2 * i))
    [challenger, reporter, doubter, denied, loser, resting, stranger] =
      rivals else panic("there are seven")
    challenger.client.send(Server.games.challenge(me.id, longest(40)))
    report_game(reporter, me, :won, at: longest(40))
    report_game(me, doubter, :won, at: longest(40))
    answer_game(doubter, me, :contest)
    report_game(denied, me, :won, at: longest(40))
    answer_game(me, denied, :deny)
    _ = me.client.send(Server.games.tell_hosts(denied.id, Edit.of("", longest(500))))
    report_game(loser, me, :lost, at: longest(40))
    _ = wordy_resident("Namesake", 1)
    resting.client.send(Server.players.set_on_break(resting.id, true))
    _ = host.send(Server.party.rename(Edit.of("Our block party", longest(60))))

    (mine, desk) = (me.client.open_tab("/"), host.open_tab("/"))
    visitor = open_tab("/", browser: "visitor")
    newcomer = joined("Zed").open_tab("/scores")
    for width in [phone_width, 1100] {
      var spills = List<Text>()
      for tab in [mine, desk, visitor, newcomer] { tab.resize(width, 800) }
      if is_spilling(visitor) { spills.push("welcome") }
      if is_spilling(newcomer) { spills.push("the request to join a side") }
      for address in ["/", "/street", "/scores", "/account", "/big-screen"] {
        mine.visit(address)
        if is_spilling(mine) { spills.push(address) }
      }

      for rival in [copy reporter, copy resting, copy stranger] {
        mine.visit("/street/{rival.id}")
        if is_spilling(mine) { spills.push("an opponent") }
      }

      mine.click("Kubb")
      mine.click("I lost")
      if is_spilling(mine) { spills.push("the question about a loss") }
      mine.click("Cancel")

      mine.visit("/street/{reporter.id}")
      for label in ["No, I won", "We haven't played"] {
        mine.click(label)
        if is_spilling(mine) { spills.push("the question after {label}") }
        mine.click("Cancel")
      }

      mine.visit("/account")
      mine.type("House number", "1")
      mine.click("Save")
      expect mine.screen().contains("There's already a {longest(100)} at number 1.")
      if is_spilling(mine) { spills.push("the refusal of a namesake") }

      for address in ["/host", "/host?tab=party", "/people"] {
        desk.visit(address)
        if is_spilling(desk) { spills.push(address) }
      }

      desk.visit("/host")
      desk.click("Confirm all")
      if is_spilling(desk) { spills.push("the question about confirming all") }
      desk.click("Cancel")
      desk.click(css("article:has(.note) .odd button"))
      if is_spilling(desk) { spills.push("the question about a point") }
      desk.click("Cancel")

      for address in ["/host?tab=games", "/host?tab=roster"] {
        desk.visit(address)
        if is_spilling(desk) { spills.push(address) }
        desk.click(css("tbody tr:first-child button"))
        if is_spilling(desk) { spills.push("the dialog at {address}") }
      }

      expect (width, spills) == (width, [])
    }
  })
}

test "a full household's screens fit, and say who is playing however far they're scrolled" {
  set_time_limit(3m)
  play(() => {
    (me, rival) = (wordy_resident("Me", 999_999), wordy_resident("Rival", 999_998))
    wards = List.filled_by(8, i => add_ward(me, "{longest(99)}{i}"))
    theirs = add_ward(rival, "{longest(99)}X")
    for ward in wards { report_game(theirs, ward, :won) }
    answer_game(wards[7], theirs, :concede)
    report_game(wards[7], rival, :won)
    answer_game(rival, wards[7], :deny)
    report_game(me, rival, :won)

    (mine, desk) = (me.client.open_tab("/"), signed_in("admin").open_tab("/"))
    for width in [phone_width, 1100] {
      var spills = List<Text>()
      for tab in [mine, desk] { tab.resize(width, 800) }
      for address in ["/street", "/street/{theirs.id}", "/"] {
        mine.visit("{address}?ward={wards[7].id}")
        if is_spilling(mine) { spills.push(address) }
      }

      expect mine.bounding_boxes(css("[role=tab]")).count(box => box.x + box.width <= F64(width))
        == 9
      mine.hover("Send note")
      (bar, banner) =
        (mine.bounding_box(css(".shell > header")), mine.bounding_box(css(".playing-as")))
      expect mine.bounding_box(css("[role=tablist]")).y < 0.0 and banner.y >= bar.y + bar.height

      mine.click("Edit {longest(99)}7")
      if is_spilling(mine) { spills.push("a ward's details") }
      desk.visit("/host")
      desk.click(css("article[aria-label='{longest(100)} against {longest(100)}'] .odd button"))
      expect desk.is_visible("Give it anyway")
      if is_spilling(desk) { spills.push("the question about a denial") }
      desk.visit("/host?tab=roster")
      desk.click("Edit {longest(99)}7")
      if is_spilling(desk) { spills.push("the choice of a guardian") }
      expect (width, spills) == (width, [])
    }
  })
}
