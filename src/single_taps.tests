// Taps every button that a game's card can have, whatever it's called, on each screen that shows
// it.
import test_tabs { BrowserTab, css }
import server/scenarios
import ./helpers/neighbors { Families, families }
import ./helpers/playing { Situation, game_between, ruling }
import ./helpers/screens { cancel, question }
import ./main { play }

with scenarios, test_tabs

// Where the game between Kit and Di is shown, and to whom.
type Screen = kits_play | dis_play | kit_against_di | di_against_kit | desk | review

fn Screen.open(self, street: Families) -> BrowserTab {
  Families { admin, di, kit, .. } = street
  match self {
    :kits_play => kit.client.open_tab("/?ward={kit.id}")
    :dis_play => di.client.open_tab("/")
    :kit_against_di => kit.client.open_tab("/street/{di.id}?ward={kit.id}")
    :di_against_kit => di.client.open_tab("/street/{kit.id}")
    :desk => admin.open_tab("/host")
    :review => {
      tab = admin.open_tab("/host?tab=games")
      tab.click("Review Kit (1) and Di (4)")
      tab
    }
  }
}

table Screen.has_to_name(self) -> List<Text> {
  :kits_play or :kit_against_di => ["Di"]
  :dis_play or :di_against_kit  => ["Kit"]
  :desk or :review              => ["Kit", "Di"]
}

// Replaces their game with another that has got just as far.
fn start_again(street: Families, situation: Situation) {
  Families { admin, di, kit, .. } = street
  if game_between(kit, di) is not none { admin.send(ruling(kit, di, :throw_out)) }
  situation.arrange(kit, di)
}

fn expect_safe_tap(street: Families, situation: Situation, screen: Screen, label: Str) {
  Families { di, kit, .. } = street
  start_again(street, situation)
  (tab, before) = (screen.open(street), game_between(kit, di))
  tab.click(label)
  if situation is :challenged and label is "I won" | "Kit won" | "Call it off" {
    expect question(tab) == "" and game_between(kit, di)?.stage is none | some(:reported(_))
    return tab.close()
  }

  expect (label, game_between(kit, di)) == (label, before)
  expect question(tab) != ""
  expect label == "Throw it out" or screen.has_to_name().all(name => question(tab).contains(name))
  cancel(tab)
  expect game_between(kit, di) == before

  // "I lost" is a report, and not an answer, so it's taken whichever challenge is open.
  if label is "I lost" | "Kit lost" { return tab.close() }
  tab.click(label)
  start_again(street, situation)
  replacement = game_between(kit, di)
  tab.click(css("dialog.confirm button:is(.primary, .danger)"))
  expect game_between(kit, di) == replacement and tab.screen().contains("That game has changed")
  tab.close()
}

test "one tap at most reports a win or calls off a challenge, and every other button asks first" {
  set_time_limit(3m)
  (situation, screen) = (each(Situation.all), each(Screen.all))
  play(() => {
    street = families()
    start_again(street, situation)
    tab = screen.open(street)
    labels = tab.texts(css("article button")).filter(label => label != "Send note")
    tab.close()
    is_listed = screen is not :desk or situation is not :challenged
    expect labels.is_empty()
      == (not is_listed or (situation is :confirmed and screen is not :review))
    for label in labels { expect_safe_tap(street, situation, screen, label) }
  })
}
