// The dialogs that a host opens from a row of a table, while other people change those rows.
import test_tabs { css }
import server/scenarios { becomes_true }
import ../share/street { HouseNumber }
import ./games
import ./helpers/accounts { signed_in }
import ./helpers/neighbors { move_in, resident }
import ./helpers/playing { answer_game, beat, report_game, ruling }
import ./main { play }
import ./party
import ./referee
import ./roster

with scenarios, test_tabs

// Opens the dialog of a table's only row, and then has that row removed and brought back.
fn expect_only_host_opens_dialog(address: Str, remove_row: fn(), bring_back: fn()) {
  desk = signed_in("admin").open_tab(address)
  button = css("tbody button")
  desk.click(button)
  expect desk.count(css("dialog")) == 1

  remove_row()
  expect becomes_true(15s, () => desk.count(css("dialog")) == 0) and desk.count(button) == 0
  bring_back()
  expect becomes_true(15s, () => desk.count(button) == 1)
  expect desk.count(css("dialog")) == 0

  desk.click(button)
  expect desk.count(css("dialog")) == 1
}

type Ending = called_off | thrown_out | whistle
type Start = challenge | report | concede | record

test "however a game goes and another comes, only the host opens its review" {
  (ending, start) = (each(Ending.all), each(Start.all))
  play(() => {
    (host, ann, bo) = (signed_in("admin"), resident("Ann", 1), resident("Bo", 2))
    ann.client.send(Server.games.challenge(bo.id, "Kubb"))
    expect_only_host_opens_dialog(
      "/host?tab=games",
      () => match ending {
        :called_off => answer_game(bo, ann, :withdraw)
        :thrown_out => host.send(ruling(ann, bo, :throw_out))
        :whistle => {
          host.send(Server.party.blow_whistle())
          host.send(Server.party.resume())
        }
      },
      () => match start {
        :challenge => bo.client.send(Server.games.challenge(ann.id, "Bocce"))
        :report => report_game(ann, bo, :won)
        :concede => beat(ann, bo)
        :record => host.send(Server.referee.record(bo.id, ann.id, "Bocce"))
      },
    )
  })
}

test "when a player is removed and joins again, only the host opens their details" {
  house: HouseNumber = each(1, 2)
  play(() => {
    ann = resident("Ann", 1)
    expect_only_host_opens_dialog(
      "/host?tab=roster",
      () => signed_in("admin").send(Server.roster.remove(ann.id)),
      () => { _ = move_in(ann.client, house) },
    )
  })
}
