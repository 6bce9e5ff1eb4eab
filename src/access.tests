import calls { Edit }
import server/access_test { Customer }
import server/scenarios { anonymous }
import server/two_worlds
import ./account { joined, signed_in }
import ./games { answer_game, report_game }
import ./main { play }
import ./people { invited }
import ./players { Resident, move_in, resident }
import ./referee { start_dispute }
import ./party

// This fails if a user can see or change what's another's, or use what's only for staff. It finds
// each export by itself, so keep it when you replace the example. If the app is meant to share
// something, list that here.
test "each route keeps users apart" with scenarios {
  set_time_limit(5m)
  access_test.run(play, set_up_users, [
    :shared("/_calls/account/join"),
    :shared("/_calls/afternoon/*"),
    :shared("/_calls/players/roster"),
    :shared("/_calls/reset/*"),
    :shared("/_calls/scores/*"),
    :shared("/_calls/standings/*"),
    // Anyone may play anyone from across the street. state.tests has who may change a game.
    :shared("/_calls/games/*"),
  ])
}

// The test above lets a `:shared` route send anything. This one plays a scene twice, changing only
// a secret, and fails if any route then sends an outsider something different. Copy it for each
// thing that your app hides, such as a private title or a bid.
test "only staff can tell what a member's email address is" with scenarios {
  set_time_limit(5m)
  two_worlds.run(play, worlds => {
    (admin, (bo, _)) = (signed_in("admin"), invited("bo"))
    _ = worlds.secretly_either(
      owner: admin,
      outsiders: [bo, anonymous()],
      () => admin.post_call(Server.people.invite("Ann", "ann@example.com", :resident)),
      () => admin.post_call(Server.people.invite("Ann", "amy@example.com", :resident)),
    )
  })
}

test "nobody else can tell what you told the hosts, even an opponent who is a host" with scenarios {
  set_time_limit(5m)
  two_worlds.run(play, worlds => {
    (ann, hal, cy) = (resident("Ann", 1), move_in(invited("hal", :host).0, 2), resident("Cy", 4))
    start_dispute(ann, hal)
    _ = worlds.secretly(
      owner: ann.client,
      outsiders: [copy hal.client, copy cy.client, anonymous()],
      () => ann.client.post_call(
        Server.games.tell_hosts(hal.id, Edit.of("", "He moved the line."))
      ),
    )

    cy.client.send(Server.games.challenge(ann.id, "Kubb"))
    _ = hal.client.send(Server.party.rename(Edit.of("Our block party", "Hal's party")))
  })
}

// List what a lower role may use after `except`, so that a route that's added later is refused too.
const only_for_admins = """
  /_calls/people/* except /_calls/people/list /_calls/people/invite /_calls/people/withdraw
  /_calls/people/set_disabled
  """

// This is called for each of two users, on one server. If the test can't make an export work, it
// prints a line to add here, and a release waits for that.
fn set_up_users(name: Str) -> Customer {
  (user, signed_out, admin) = (resident(name, 1), joined("old-{name}"), signed_in("admin"))
  start_games(user, name)
  expect signed_out.post("/_calls/sign_out", "").status() == 204
  ((clerk, _), (leaver, leaver_id)) =
    (invited("clerk-{name}", :host), invited("left-{name}", :host))
  Customer {
    people: [user.client],
    staff: [copy admin, copy clerk],  // They may see every user's data.
    staff_only: ["/_calls/party/*", "/_calls/people/*", "/_calls/referee/*", "/_calls/roster/*"],
    refused: [(signed_out, "/_calls/players/me"), (clerk, only_for_admins)],
    leavers: [(leaver, admin.new_call(Server.people.set_disabled(leaver_id, true)))],
  }
}

// Takes a game from a challenge to a dispute.
fn start_games(user: Resident, name: Str) {
  rival = resident("rival-{name}", 2)
  user.client.send(Server.games.challenge(rival.id, "Bocce"))
  report_game(rival, user, :won)
  answer_game(user, rival, :contest)
  _ = user.client.send(Server.games.tell_hosts(rival.id, Edit.of("", "A note from {name}")))
}
