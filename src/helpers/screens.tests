// Opens a scene's screens, and reads what they show.
import test_tabs { BrowserTab, css }
import server/scenarios { becomes_true }
import ./accounts { signed_in }
import ./neighbors { Resident }

pub fn facing(player: Resident, opponent: Resident) -> BrowserTab {
  player.client.open_tab("/street/{opponent.id}")
}

// Another person's change takes a moment to reach a screen.
pub fn soon_shows(tab: BrowserTab, text: Str) -> Bool {
  becomes_true(15s, () => tab.is_visible(text))
}

pub fn play_as(tab: BrowserTab, name: Str) {
  tab.click(css("[role=tab] .name", text: name))
  expect tab.is_visible("Playing as {name}")
}

// The open question's title and detail, or "" if there's none.
pub fn question(tab: BrowserTab) -> Text {
  tab.texts(css("dialog.confirm h2, dialog.confirm p")).join(" ")
}

pub fn cancel(tab: BrowserTab) { tab.click(css("dialog.confirm button", text: "Cancel")) }

pub fn suggested(tab: BrowserTab) -> List<Text> { tab.texts(css(".suggestion strong")) }

pub fn shown_score(tab: BrowserTab) -> List<Text> { tab.texts(css("figcaption p")) }

pub fn record_by_form(desk: BrowserTab, winner: Str, loser: Str) {
  for (field, label) in [("Winner", winner), ("Loser", loser)] {
    desk.type(field, label.first_bytes(2))
    desk.click(label)
  }

  desk.click(css("dialog button", text: "Kubb"))
  desk.click("Give the point")
}

pub const denied_before = "Hasn't answered, but denied an earlier report"

pub const unanswered = "Hasn't answered"

// What the desk says of the even player in each game that's to be settled.
pub fn evens_corners() -> List<Text> {
  signed_in("admin").open_tab("/host").texts(css(".even .says"))
}
