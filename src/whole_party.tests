// Whole afternoons of made-up play, against the real server and a plain model of it.
// made_up_party.tests draws the deeds, real_party.tests does them on the server, and this compares
// the server with the model in plain_party.tests.
import test_tabs { css }
import server/scenarios { TestClient, anonymous }
import ../share/game { Game, Stage }
import ./afternoon { Suggestion }
import ./games { Opponent }
import ./helpers/screens { denied_before, unanswered }
import ./household
import ./made_up_party {
  make_up_afternoon, make_up_comebacks, make_up_corrections, make_up_feud, make_up_households,
  make_up_roster_changes, opening_party, with_accounts,
}
import ./main { play }
import ./plain_party { Card, Deed, PlainParty, Who }
import ./players
import ./real_party { Street, open_street, side_in, who_is }
import ./referee
import ./scores
import ./standings { Standing, Standings }

// A game's lawn game and stage, without its time.
type Shown = (Text, Stage)

fn shown(game: Game) -> Shown { (game.lawn_game, game.stage) }

fn as_shown(model: PlainParty, card: Card) -> Shown {
  starter = side_in(model, card.players.0)
  stage: Stage = if card.winner is some(winner) {
    :won(side_in(model, winner), if card.is_ruling { :host } else { :loser })
  } else if card.claims.get(card.players.1) is some(theirs) {
    :disputed(starter, :also_won(theirs))
  } else if card.is_denied {
    :disputed(starter, :not_played)
  } else if card.is_challenge() {
    :challenged(starter)
  } else {
    :reported(starter)
  }

  (card.shown_lawn_game(), stage)
}

fn expect_same_score(model: PlainParty) {
  board = anonymous().send(Server.scores.board())
  winners = model.cards.filter_map(card => card.winner)
  odds = winners.count(winner => model.is_odd(winner))
  expect (board.score.odds, board.score.evens) == (odds, winners.size - odds)
  expect board.unsettled == model.cards.count(card => card.claims.size > 0)
  expect board.is_over == model.is_over
}

fn expect_same_desk(client: TestClient, host: Who, model: PlainParty) {
  matches = client.send(Server.referee.matches())
  expect matches.size == model.cards.size
  for listed in matches {
    (odd, even) = (who_is(listed.odd), who_is(listed.even))
    card = model.card(odd, even) else panic("the model has no such game")
    expect model.is_odd(odd) and shown(listed.game) == as_shown(model, card)
    expect listed.may_rule == model.may_rule(host, card.players)
    expect listed.was_denied_before == model.was_denied_before(card)
    expect listed.warn_for.has(:odd) == model.is_warned_about(card, odd, even)
    expect listed.warn_for.has(:even) == model.is_warned_about(card, even, odd)
    notes = if model.may_rule(host, card.players) { copy card.notes } else { Map<Who, Text>() }
    expect listed.odd_note == (notes.get(odd) else "")
    expect listed.even_note == (notes.get(even) else "")
  }
}

fn expect_same_opponents(opponents: [Opponent], me: Who, model: PlainParty) {
  across = Who.all.filter(them => model.are_opposite(me, them))
  expect opponents.map(it => who_is(it.neighbor)).sorted_by(who => Int(who)) == across
  for opponent in opponents {
    them = who_is(opponent.neighbor)
    card = model.card(me, them)
    expect opponent.game.map(game => shown(game)) == card.map(it => as_shown(model, it))
    expect opponent.my_note == (card?.notes.get(me) else "")
    expect opponent.answers.has(:concede) == model.allows(me, :concede(them))
    expect opponent.answers.has(:contest) == model.allows(me, :contest(them))
    expect opponent.answers.has(:deny) == model.allows(me, :deny(them))
    expect opponent.answers.has(:withdraw) == model.allows(me, :withdraw(them))
  }
}

// Two people may tie, so this compares what they're ranked by.
fn expect_same_suggestions(suggestions: [Suggestion], me: Who, model: PlainParty) {
  home = model.houses.get(me) else 0
  free = Who.all.filter(them => {
    model.are_opposite(me, them) and model.card(me, them) is none and not model.on_break.has(them)
  })

  var best = free
    .map(them => (model.games_begun(them), ((model.houses.get(them) else 0) - home).abs()))
    .sorted()
  best.truncate(3)
  expect suggestions.all(it => free.has(who_is(it.neighbor)))
  expect suggestions.map(it => (Int(it.game_count), (it.neighbor.house - home).abs())) == best
}

fn expect_same_standings(ranking: [Standing], model: PlainParty) {
  expect ranking.size == model.houses.size
  for standing in ranking {
    who = who_is(standing.neighbor)
    expect standing.neighbor.name == model.name_of(who)
    expect standing.neighbor.house == model.houses.get(who)
    expect standing.neighbor.guardian?.name == model.guardians.get(who).map(it => model.name_of(it))
    expect standing.played == model.cards.count(card => card.has(who) and card.winner is not none)
    expect standing.won == model.cards.count(card => card.winner == who)
  }

  ranks = ranking.map(it => (-it.played, -it.won))
  expect ranks == ranks.sorted()
}

fn expect_same_screens(client: TestClient, me: Who, model: PlainParty) {
  mine = client.send(Server.afternoon.mine())
  expect_same_opponents(mine.opponents, me, model)
  expect_same_suggestions(mine.suggestions, me, model)
  standings = client.send(Server.standings.all())
  if model.may_see_roster(me) {
    expect_same_standings(standings.ranking, model)
  } else {
    expect standings == Standings { ranking: [], latest: [], pair_count: 0 }
  }

  expect client.send(Server.players.roster()).size
    == if model.may_see_roster(me) { model.houses.size } else { 0 }
  if me.is_host() { expect_same_desk(client, me, model) }

  waiting = model.cards.filter(card => card.winner is none and not card.is_disputed())
  members = client.send(Server.household.members())
  expect members.map(it => who_is(it.player)).sorted_by(who => Int(who))
    == Who.all.filter(who => model.houses.has(who) and model.head_of(who) == me)
  for member in members {
    who = who_is(member.player)
    expect member.waiting_count == waiting.count(card => card.players.1 == who)
    if who == me { continue }
    theirs = client.send(Server.afternoon.mine(member.player.id))
    expect_same_opponents(theirs.opponents, who, model)
    expect_same_suggestions(theirs.suggestions, who, model)
  }

  expect client.send(Server.afternoon.waiting_count())
    == waiting.count(card => model.head_of(card.players.1) == me)
  expect client.send(Server.afternoon.dispute_count())
    == model.cards.count(card => model.may_rule(me, card.players) and card.is_disputed())
}

// Has the server and the model each try the deeds, which both have to allow or both refuse. After
// each one, `compare` is given the two of them, and how many deeds came before it.
fn play_both(deeds: [(Who, Deed)], compare: fn(Street, PlainParty, Int)) {
  play(() => {
    var model = opening_party()
    var street = open_street(model)
    for turn, (me, deed) in deeds {
      was_taken = street.attempt(me, deed, model)
      was_allowed = model.attempt(me, deed)
      expect (me, copy deed, was_taken) == (me, copy deed, was_allowed)
      compare(street, model, turn)
    }
  })
}

fn expect_same_afternoon(deeds: [(Who, Deed)]) {
  play_both(deeds, (street, model, turn) => {
    expect_same_score(model)

    // Everyone takes turns to look at their phone.
    viewer = with_accounts[turn % with_accounts.size]
    expect_same_screens(street.client(viewer), viewer, model)
  })
}

test "the server allows and shows just what a scorekeeper with a pencil would" (seed: u32)
    with scenarios {
  set_time_limit(5m)
  expect_same_afternoon(make_up_afternoon(seed))
}

test "it does so as households form, play and break up, too" (seed: u32) with scenarios {
  set_time_limit(5m)
  expect_same_afternoon(make_up_households(seed))
}

test "it does so as players leave, and others come to have their names and houses" (seed: u32)
    with scenarios {
  set_time_limit(5m)
  expect_same_afternoon(make_up_comebacks(seed))
}

test "it does so however often a result is corrected" (seed: u32) with scenarios {
  set_time_limit(5m)
  expect_same_afternoon(make_up_corrections(seed))
}

test "however a feud goes, the page tells a host of an earlier denial just if there was one" (
  seed: u32,
) with scenarios, test_tabs {
  set_time_limit(5m)
  play_both(make_up_feud(seed), (street, model, _) => {
    card = model.card(:ann, :bo) else return
    if not card.is_unanswered() { return }
    desk = street.client(:hal).open_tab("/host")
    expect desk.texts(css(".{side_in(model, card.players.1).name} .says"))
      == [if model.was_denied_before(card) { denied_before } else { unanswered }]
    desk.close()
  })
}

test "however the roster changes, a name is refused just if it's taken at that house" (seed: u32)
    with scenarios {
  set_time_limit(5m)
  play_both(make_up_roster_changes(seed), (street, model, _) => {
    expect_same_standings(street.client(:admin).send(Server.standings.all()).ranking, model)
  })
}
