// What someone is shown who has an account, but isn't on the roster.
import test_tabs { BrowserTab, css }
import server/scenarios { TestClient, becomes_true }
import ./helpers/accounts { joined, signed_in }
import ./helpers/neighbors { Resident, four_neighbors, player_id_of }
import ./helpers/playing { beat }
import ./household
import ./main { play }
import ./players
import ./roster

with scenarios, test_tabs

const join_first = "Join a side first, to see who's playing."

fn expect_kept_out(zed: TestClient, browser: Str, kit_id: Text) {
  tab = zed.open_tab("/street", browser: browser)
  expect not tab.screen().contains("Kit") and tab.is_visible(join_first)
  tab.click("Scores")
  expect tab.is_visible(join_first)
  expect tab.is_visible("Our block party") and tab.is_visible("Odds lead by 1")
  for address in ["/", "/account", "/street/{kit_id}", "/?ward={kit_id}", "/host", "/people"] {
    tab.visit(address)
  }

  received = tab.received_text() + zed.post_call(Server.players.details(kit_id)).body.utf8_lossy()
  for secret in [`"Ann"`, `"Bo"`, `"Kit"`, "red hat", `"house"`] {
    expect (secret, received.contains(secret)) == (secret, false)
  }
}

fn expect_let_in(tab: BrowserTab) {
  tab.visit("/street")
  expect tab.texts(css(".guardian")) == ["With Ann"] and not tab.is_visible(join_first)
  tab.click("Scores")
  expect tab.is_visible("Kit beat Bo at Cornhole") and not tab.is_visible(join_first)
}

test "an account sees who is playing only while it's on the roster, and a host always does" {
  play(() => {
    (admin, (ann, bo, _, _)) = (signed_in("admin"), four_neighbors())
    ann.client.send(Server.household.add("Kit", "Age 6, red hat"))
    kit_id = player_id_of(admin, "Kit")
    beat(Resident { id: kit_id, client: ann.client, ward_id: kit_id }, bo)
    zed = joined("Zed")
    expect_kept_out(zed, "before", kit_id)
    expect_let_in(admin.open_tab("/"))

    tab = zed.open_tab(each("/street", "/scores"))
    tab.click("Join a side")
    tab.type("House number", "6")
    tab.click("Join the Evens")
    expect_let_in(tab)

    admin.send(Server.roster.remove(player_id_of(admin, "Zed")))
    expect becomes_true(15s, () => tab.is_visible(join_first)) and not tab.screen().contains("Kit")
    expect_kept_out(zed, "after", kit_id)
    expect_let_in(admin.open_tab("/"))
  })
}
