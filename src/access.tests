import calls { Edit, Seen }
import server/access_test { Customer }
import server/scenarios { anonymous }
import server/two_worlds
import ../share/game { Game }
import ./afternoon
import ./games { Answer }
import ./helpers/accounts { invited, joined, signed_in }
import ./helpers/neighbors {
  Resident, add_ward, four_neighbors, handing_on, move_in, player_id_of, resident,
}
import ./helpers/playing {
  answer_game, beat, deny_and_take_back, game_between, report_game, ruling, start_dispute,
}
import ./household
import ./main { play }
import ./party
import ./people
import ./players { Details }
import ./referee
import ./roster

// This fails if a user can see or change what's another's, or use what's only for staff. It finds
// each export by itself, so it only lists those that are meant to share something.
test "each route keeps users apart" with scenarios {
  set_time_limit(5m)
  access_test.run(play, set_up_users, [
    :shared("/_calls/account/join"),
    :shared_reply("/_calls/afternoon/*"),
    :shared_reply("/_calls/players/roster"),
    :shared("/_calls/reset/*"),
    :shared_reply("/_calls/scores/board"),
    :shared_reply("/_calls/standings/all"),
    // Anyone may play anyone from across the street. state.tests has who may change a game, and the
    // tests below have who may see one.
    :shared_input("/_calls/games/opponent", "id"),
    :shared("/_calls/games/challenge"),
    :shared("/_calls/games/report"),
  ])
}

// The test above lets a `:shared` route send anything. This one plays a scene twice, changing only
// a secret, and fails if any route then sends an outsider something different. The rest do the same
// for each other thing that the party hides, such as a note or a denial.
test "only staff can tell what a member's email address is" with scenarios {
  set_time_limit(5m)
  two_worlds.run(play, worlds => {
    (admin, (bo, _)) = (signed_in("admin"), invited("bo"))
    _ = worlds.secretly_either(
      owner: admin,
      outsiders: [bo, anonymous()],
      () => admin.post_call(Server.people.invite("Ann", "ann@example.com", :resident)),
      () => admin.post_call(Server.people.invite("Ann", "amy@example.com", :resident)),
    )
  })
}

test "nobody else can tell what you told the hosts, even an opponent who is a host" with scenarios {
  set_time_limit(5m)
  two_worlds.run(play, worlds => {
    (ann, hal, cy) = (resident("Ann", 1), move_in(invited("hal", :host).0, 2), resident("Cy", 4))
    start_dispute(ann, hal)
    _ = worlds.secretly(
      owner: ann.client,
      outsiders: [copy hal.client, copy cy.client, anonymous()],
      () => ann.client.post_call(
        Server.games.tell_hosts(hal.id, Edit.of("", "He moved the line."))
      ),
    )

    cy.client.send(Server.games.challenge(ann.id, "Kubb"))
    _ = hal.client.send(Server.party.rename(Edit.of("Our block party", "Hal's party")))
    for outsider in [hal.client, cy.client, anonymous()] {
      _ = outsider.post_call(Server.people.withdraw(ann.id))
    }
  })
}

// Everyone has begun as many games in both worlds, and as many are unsettled, since those numbers
// aren't secret.
test "a resident can't tell who is in others' open games, or how those stand" with scenarios {
  set_time_limit(5m)
  two_worlds.run(play, worlds => {
    (ann, bo, cy, di) =
      (resident("Ann", 1), resident("Bo", 2), resident("Cy", 3), resident("Di", 4))
    (ed, flo, gus) = (resident("Ed", 5), resident("Flo", 6), invited("gus").0)
    _ = worlds.secretly_either(
      owner: ann.client,
      outsiders: [copy ed.client, copy flo.client, gus, anonymous()],
      () => {
        start_dispute(ann, bo)
        cy.client.post_call(Server.games.challenge(di.id, "Kubb"))
      },
      () => {
        report_game(di, ann, :won, at: "Darts")
        bo.client.post_call(Server.games.challenge(cy.id, "Croquet"))
      },
    )

    // The outsiders try each move on those four, and leave no game that could cover up a secret
    // one.
    for insider in [bo, di] { try_each_move(ed, insider) }
    for insider in [copy ann, cy] { try_each_move(flo, insider) }
    start_dispute(ed, flo)
    _ = ed.client.send(Server.games.tell_hosts(flo.id, Edit.of("", "I was here first.")))
  })
}

test "neither a former guardian nor a housemate can tell how a ward's game stands" with scenarios {
  set_time_limit(5m)
  two_worlds.run(play, worlds => {
    (ann, al, abe, bo) =
      (resident("Ann", 1), resident("Al", 1), move_in(invited("abe").0, 1), resident("Bo", 2))
    kit = Resident { ..add_ward(ann, "Kit"), client: al.client }
    _ = signed_in("admin").send(handing_on(kit.id, ann.id, al.id))
    report_game(bo, kit, :won)
    _ = worlds.secretly(owner: al.client, outsiders: [copy ann.client, copy abe.client], () => {
      answer_game(kit, bo, :deny)
      al.client.post_call(Server.games.tell_hosts(bo.id, Edit.of("", "He was asleep."), kit.id))
    })

    for outsider in [ann.client, abe.client] {
      _ = outsider.post_call(Server.afternoon.mine(kit.id))
      _ = outsider.post_call(Server.games.opponent(bo.id, kit.id))
      _ = outsider.post_call(Server.games.report(bo.id, "Kubb", :won, kit.id))
      _ = outsider.post_call(Server.games.tell_hosts(bo.id, Edit.of("", "Who won?"), kit.id))
      _ = outsider.post_call(Server.household.remove(kit.id))
    }
  })
}

// Some of these are refused, and a refusal could give something away too.
fn try_each_move(player: Resident, opponent: Resident) {
  for _ in 0..2 {
    _ = player.client.post_call(Server.games.challenge(opponent.id, "Kubb"))
  }

  for _ in 0..2 {
    _ = player.client.post_call(Server.games.report(opponent.id, "Kubb", :won))
  }

  _ = player.client.post_call(Server.games.tell_hosts(opponent.id, Edit.of("", "Who won?")))
  seen = game_between(player, opponent) else return
  for choice in [Answer.concede, Answer.withdraw] {
    _ = player.client.post_call(Server.games.answer(opponent.id, Seen.of(seen), choice))
  }
}

// Ann has a report waiting for Bo in both worlds, and only the host is shown a difference.
test "other residents can't tell that a report was denied" with scenarios {
  set_time_limit(5m)
  two_worlds.run(play, worlds => {
    (host, (ann, bo, cy, di)) = (signed_in("admin"), four_neighbors())
    outsiders = [copy cy.client, copy di.client, invited("gus").0, anonymous()]
    _ = worlds.secretly(owner: host, outsiders: outsiders, () => {
      deny_and_take_back(ann, bo)
      host.post_call(Server.referee.matches())
    })

    report_game(ann, bo, :won)
    try_each_move(cy, bo)
    try_each_move(di, ann)
    start_dispute(cy, di)
    _ = cy.client.send(Server.games.tell_hosts(di.id, Edit.of("", "I was here first.")))
    for outsider in outsiders {
      _ = outsider.post_call(ruling(ann, bo, :point_to(:odd)))
      _ = outsider.post_call(Server.referee.record(ann.id, bo.id, "Kubb"))
      _ = outsider.post_call(Server.party.rename(Edit.of("Our block party", "Ours")))
    }
  })
}

// Bo beats Ann at Bocce in both worlds, by a host's ruling.
test "other residents can't tell that a result was disputed, or what its loser claimed"
    with scenarios {
  set_time_limit(5m)
  two_worlds.run(play, worlds => {
    (host, (ann, bo, cy, di)) = (signed_in("admin"), four_neighbors())
    claiming = Server.games.report(ann.id, "Bocce", :won)
    _ = worlds.secretly_either(
      owner: ann.client,
      outsiders: [copy cy.client, copy di.client, invited("gus").0, anonymous()],
      () => {
        report_game(ann, bo, :won, at: "Kubb")
        bo.client.post_call(claiming)
      },
      () => bo.client.post_call(claiming),
    )

    host.send(ruling(ann, bo, :point_to(:even)))
    try_each_move(cy, bo)
    try_each_move(di, ann)
    start_dispute(cy, di)
    _ = cy.client.send(Server.games.tell_hosts(di.id, Edit.of("", "I was here first.")))
  })
}

// The Odds have one point in both worlds, and one game is unsettled. Joining is left out, since it
// puts the caller on the roster, or else says that their name is taken.
test "neither a visitor nor an account off the roster can tell who is playing, or who won at what"
    with scenarios {
  set_time_limit(5m)
  two_worlds.run(play, except: ["POST /_calls/players/join"], worlds => {
    (ann, bo, cy, di) =
      (resident("Ann", 1), resident("Bo", 2), resident("Cy", 3), resident("Di", 4))
    ((host, _), (gus, _), removed) = (invited("hal", :host), invited("gus"), resident("Ed", 5))
    host.send(Server.roster.remove(removed.id))
    _ = worlds.secretly_either(
      owner: ann.client,
      outsiders: [anonymous(), copy gus, copy removed.client],
      () => {
        beat(ann, bo)
        start_dispute(cy, di)
        host.post_call(Server.roster.add(Details { name: "Gran", house: 7, look_for: "Sun hat" }))
      },
      () => {
        host.send(Server.referee.record(cy.id, bo.id, "Darts"))
        report_game(di, ann, :won, at: "Croquet")
        saved = Details { name: "Cy", house: 3, look_for: "" }
        cy.client.post_call(Server.players.update(cy.id, Edit.of(saved, Details {
          ..saved,
          name: "Cyril",
        })))
      },
    )

    seen = Seen.of(Game { lawn_game: "Kubb", stage: :reported(:odd), changed_at: Moment.epoch() })
    for outsider in [gus, removed.client] {
      _ = outsider.post_call(Server.games.answer(ann.id, seen, :concede))
      _ = outsider.post_call(Server.games.tell_hosts(ann.id, Edit.of("", "Who won?")))
    }
  })
}

// List what a lower role may use after `except`, so that a route that's added later is refused too.
const only_for_admins = """
  /_calls/people/* except /_calls/people/list /_calls/people/invite /_calls/people/withdraw
  /_calls/people/set_disabled
  """

// This is called for each of two users, on one server. If the test can't make an export work, it
// prints a line to add here, and a release waits for that.
fn set_up_users(name: Str) -> Customer {
  (user, signed_out, admin) = (resident(name, 1), joined("old-{name}"), signed_in("admin"))
  expect signed_out.post("/_calls/sign_out", "").status() == 204
  ((clerk, _), (leaver, leaver_id)) =
    (invited("clerk-{name}", :host), invited("left-{name}", :host))
  start_games(user, name)
  start_games(add_ward(user, "child-{name}"), "child-{name}")
  user.client.send(Server.household.remove(add_ward(user, "guest-{name}").id))
  admin.send(Server.roster.add(Details { name: "gran-{name}", house: 1, look_for: "" }))
  _ = admin.send(handing_on(player_id_of(admin, "gran-{name}"), none, user.id))
  Customer {
    people: [user.client],
    staff: [copy admin, copy clerk],  // They may see every user's data.
    staff_only: ["/_calls/party/*", "/_calls/people/*", "/_calls/referee/*", "/_calls/roster/*"],
    refused: [(signed_out, "/_calls/players/me"), (clerk, only_for_admins)],
    leavers: [(leaver, admin.new_call(Server.people.set_disabled(leaver_id, true)))],
  }
}

// Takes a game from a challenge to a dispute, by way of each answer that leaves it open.
fn start_games(user: Resident, name: Str) {
  rival = resident("rival-{name}", 2)
  user.client.send(Server.games.challenge(rival.id, "Bocce", user.ward_id))
  answer_game(user, rival, :withdraw)
  report_game(rival, user, :won)
  answer_game(user, rival, :deny)
  answer_game(user, rival, :contest)
  _ = user.client.send(
    Server.games.tell_hosts(rival.id, Edit.of("", "A note from {name}"), user.ward_id)
  )
  _ = user.client.send(Server.afternoon.mine(user.ward_id))
}
