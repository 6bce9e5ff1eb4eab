// Whole afternoons of made-up play, against the real server and a plain model of it.
import calls { Edit, Seen }
import random
import test_tabs { css }
import server/scenarios { TestClient, anonymous }
import ../share/game { Game, Stage }
import ../share/street { Side }
import ./afternoon { Suggestion }
import ./games { Answer, NoteText, Opponent }
import ./helpers/accounts { invited, joined, signed_in }
import ./helpers/neighbors { handing_on }
import ./helpers/playing { every_game }
import ./helpers/screens { denied_before }
import ./household
import ./main { play }
import ./party
import ./plain_party { Card, Deed, PlainParty, Who }
import ./players { Details, Neighbor }
import ./referee { Report, Verdict }
import ./roster
import ./scores
import ./standings { Standing, Standings }

const with_phones: List<Who> = Who.all.filter(who => who.has_phone())
const grown_ups: List<Who> = Who.all.filter(who => who is not :kit | :max)

fn opening_party() -> PlainParty {
  PlainParty { houses: Map.of([(Who.ann, 1), (:bo, 2), (:cy, 5), (:hal, 4), (:gran, 3)], it => it) }
}

// ## Making up an afternoon

// Lists who tries what. Most deeds are drawn again if the model would refuse them, or the afternoon
// would seldom get far.
fn make_up(
  seed: u32,
  deed_count: Int,
  draw: fn(edit random.Rng, PlainParty) -> (Who, Deed),
) -> List<(Who, Deed)> {
  var dice = random.new(seed), model = opening_party(), deeds = List<(Who, Deed)>()
  while deeds.size < deed_count {
    (me, deed) = draw(edit dice, model)
    if model.attempt(me, deed) or dice.below(12) == 0 { deeds.push((me, deed)) }
  }

  deeds
}

fn make_up_afternoon(seed: u32) -> List<(Who, Deed)> {
  make_up(seed, 250, (dice, model) => {
    me = one_of(edit dice, with_phones)
    (me, draw_deed(edit dice, me, model))
  })
}

fn one_of<T: Copy>(edit dice: random.Rng, choices: [T]) -> T {
  copy choices[dice.below(choices.size)]
}

// The first three are one name.
const spellings: List<Text> = ["Jo Lee", " jo  LEE ", "JO LEE", "JoLee", "Jo Lee Jr"]

fn draw_deed(edit dice: random.Rng, me: Who, model: PlainParty) -> Deed {
  (them, other) = (one_of(edit dice, grown_ups), one_of(edit dice, grown_ups))
  lawn_game = one_of<Text>(edit dice, ["Bocce", "Darts", "Kubb"])
  (name, house) = (one_of(edit dice, spellings), 1 + dice.below(8))
  match dice.below(104) {
    0..=7 => :challenge(them, lawn_game)
    8..=23 => :say_won(them, lawn_game)
    24..=27 => :say_lost(them, lawn_game)
    28..=33 => :concede(them)
    34..=40 => :contest(them)
    41..=50 => :deny(them)
    51..=56 => :withdraw(them)
    57..=66 => :tell_hosts(them, "It was {lawn_game}.")
    67..=71 => :award(them, other, dice.below(2) == 0)
    72..=83 => :throw_out(them, other)
    84..=86 => :record(them, other, lawn_game, dice.below(2) == 0)
    87 => :blow_whistle
    88..=89 => :resume
    90 if not me.is_host() => :add_gran(name, house)  // She's seldom off the roster for long.
    90..=91 => if model.houses.has(:gran) { :join(name, house) } else { :add_gran(name, house) }
    92..=94 => :remove(them)
    95..=97 => :edit_details(them, name, house)
    98..=99 => :look_at_reports
    100..=101 => :confirm_all
    else => :set_on_break(them, dice.below(2) == 0)
  }
}

// Otherwise a change to the odds above could quietly stop a rule from being tried.
test "made-up afternoons have every kind of deed, both allowed and refused" {
  var tried = Set<(Text, Bool)>()
  for seed in 0..8 {
    var model = opening_party()
    for (me, deed) in make_up_afternoon(u32(seed)) {
      _ = tried.add((Text("{deed}".cut('(').0), model.attempt(me, deed)))
    }
  }

  expect tried.size == 2 * 20
}

// Ann and Bo report and deny over and over, and between games they leave, rejoin and change sides.
fn make_up_feud(seed: u32) -> List<(Who, Deed)> {
  make_up(seed, 40, (dice, _) => {
    (me, them) = one_of(edit dice, [(Who.ann, Who.bo), (Who.bo, Who.ann)])
    house = 1 + dice.below(2)
    match dice.below(24) {
      0..=6 => (me, :say_won(them, "Kubb"))
      7..=11 => (me, :deny(them))
      12..=14 => (me, :withdraw(them))
      15 => (me, :challenge(them, "Kubb"))
      16 => (me, :contest(them))
      17 => (me, :concede(them))
      18 => (:admin, :award(me, them, true))
      19 => (:admin, :throw_out(me, them))
      20 => (:admin, :remove(me))
      21 => (me, :join(me.name, house))
      else => (me, :edit_details(me, me.name, house))
    }
  })
}

test "made-up feuds have Ann report from each side, with and without an earlier denial" {
  var tried = Set<(Bool, Bool)>()
  for seed in 0..8 {
    var model = opening_party()
    for (me, deed) in make_up_feud(u32(seed)) {
      _ = model.attempt(me, deed)
      if model.card(:ann, :bo) is some(card) and card.claims.has(:ann) and card.is_unanswered() {
        _ = tried.add((model.is_odd(:ann), model.was_denied_before(card)))
      }
    }
  }

  expect tried.size == 4
}

// Ann and Bo claim different lawn games, and a host keeps changing the result.
fn make_up_corrections(seed: u32) -> List<(Who, Deed)> {
  make_up(seed, 60, (dice, _) => {
    (me, them) = one_of(edit dice, [(Who.ann, Who.bo), (Who.bo, Who.ann)])
    lawn_game = one_of<Text>(edit dice, ["Bocce", "Darts", "Kubb"])
    match dice.below(24) {
      0..=13 => (me, :say_won(them, lawn_game))
      14 => (me, :say_lost(them, lawn_game))
      15 => (me, :deny(them))
      16 => (me, :contest(them))
      17..=18 => (me, :concede(them))
      19..=22 => (:admin, :award(me, them, true))
      else => (:admin, :throw_out(me, them))
    }
  })
}

// People come and go, and change their details, with few names and houses to choose from.
fn make_up_roster_changes(seed: u32) -> List<(Who, Deed)> {
  var dice = random.new(seed), model = opening_party()
  List.filled_by(60, _ => {
    who = one_of(edit dice, grown_ups)
    (name, house) = (one_of(edit dice, spellings), 1 + dice.below(2))
    me = if who is :gran or dice.below(2) == 0 { Who.admin } else { who }
    turn: (Who, Deed) = if not model.houses.has(who) {
      if who is :gran { (me, :add_gran(name, house)) } else { (who, :join(name, house)) }
    } else if dice.below(3) == 0 {
      (:admin, :remove(who))
    } else {
      (me, :edit_details(who, name, house))
    }

    _ = model.attempt(turn.0, turn.1)
    turn
  })
}

test "made-up changes to the roster have a join, an addition and an edit, both allowed and refused" {
  var tried = Set<(Text, Bool)>()
  for seed in 0..8 {
    var model = opening_party()
    for (me, deed) in make_up_roster_changes(u32(seed)) {
      was_allowed = model.attempt(me, deed)
      if deed is not :remove(_) { _ = tried.add((Text("{deed}".cut('(').0), was_allowed)) }
    }
  }

  expect tried.size == 2 * 3
}

// Households form, play, move and hand their wards on, with few houses to choose from.
fn make_up_households(seed: u32) -> List<(Who, Deed)> {
  make_up(seed, 200, (dice, model) => {
    adults: List<Who> = [:ann, :bo, :hal]
    wards: List<Who> = [:gran, :kit, :max]
    (me, ward) = (one_of(edit dice, adults), one_of(edit dice, wards))
    (them, other) = (one_of(edit dice, adults + wards), one_of(edit dice, adults + wards))
    (host, is_warned) = (one_of(edit dice, [Who.admin, :hal, me]), dice.below(2) == 0)
    (name, house) = (one_of(edit dice, spellings), 1 + dice.below(3))
    move = one_of<Deed>(edit dice, [
      :challenge(them, "Kubb"),
      :say_won(them, "Kubb"),
      :say_won(them, "Darts"),
      :say_lost(them, "Kubb"),
      :concede(them),
      :contest(them),
      :deny(them),
      :deny(them),
      :deny(them),
      :withdraw(them),
      :withdraw(them),
      :tell_hosts(them, "Ask {name}."),
    ])

    match dice.below(43) {
      0..=19 => (me, :play_as(ward, move))
      20..=27 => (me, move)
      28..=29 if not model.houses.has(ward) => (me, :add_ward(ward, name))
      28 => (me, :remove_ward(ward))
      29 => (host, :remove(them))
      30 if not model.houses.has(me) => (me, :join(name, house))
      30 => (me, :set_on_break(them, dice.below(2) == 0))
      31 => (host, :edit_details(them, name, house))
      32..=33 => (host, :hand_on(them, if dice.below(8) == 0 { none } else { some(other) }))
      34 => (host, :award(them, other, is_warned))
      35 => (host, :record(them, other, "Kubb", is_warned))
      36..=37 => (host, :look_at_reports)
      38 => (host, :confirm_all)
      else => (host, :throw_out(them, other))
    }
  })
}

test "made-up households try each of their deeds, and share a denial" {
  var tried = Set<(Text, Bool)>(), shared_denials = 0
  for seed in 0..8 {
    var model = opening_party()
    for (me, deed) in make_up_households(u32(seed)) {
      _ = tried.add((Text("{deed}".cut('(').0), model.attempt(me, deed)))
      shared_denials += model.cards.count(card => {
        (reporter, denier) = card.players
        model.was_denied_before(card) and model.denials.all(it => it.first != (denier, reporter))
      })
    }
  }

  for kind in ["add_ward", "remove_ward", "hand_on", "play_as", "edit_details", "award", "record"] {
    expect (kind, tried.count(it => it.0.ends_with(kind))) == (kind, 2)
  }

  expect shared_denials > 0
}

test "made-up households have Confirm all give a point, and leave a report out for each reason" {
  var outcomes = Set<Text>()
  for seed in 0..8 {
    var model = opening_party()
    for (me, deed) in make_up_households(u32(seed)) {
      for card in model.cards {
        if deed is not :confirm_all or not me.is_host() or not card.is_unanswered() { continue }
        if model.would_confirm(me, card) { _ = outcomes.add("confirmed") }
        if not card.seen_by.has(me) {
          _ = outcomes.add("new")
          continue
        }

        if not model.may_rule(me, card.players) { _ = outcomes.add("their own") }
        if model.was_denied_before(card) { _ = outcomes.add("denied") }
      }

      _ = model.attempt(me, deed)
    }
  }

  expect outcomes.size == 4
}

// A few reports are denied, and many people then come and go under few names and houses. Each game
// is taken back before the next deed, so that anyone can leave or cross the street.
fn make_up_comebacks(seed: u32) -> List<(Who, Deed)> {
  make_up(seed, 120, (dice, model) => {
    if model.cards.first() is some(card) {
      (reporter, loser) = card.players
      if card.is_unanswered() and model.denials.size < 3 and dice.below(2) == 0 {
        return as_played(model, loser, :deny(reporter))
      }

      return as_played(model, reporter, :withdraw(loser))
    }

    (who, other) = (one_of(edit dice, Who.all), one_of(edit dice, Who.all))
    (name, house) = (one_of(edit dice, spellings), 1 + dice.below(2))
    if not model.houses.has(who) {
      if who.has_phone() { return (who, :join(name, house)) }
      if who is :gran { return (:admin, :add_gran(name, house)) }
      return (one_of(edit dice, with_phones), :add_ward(who, name))
    }

    match dice.below(12) {
      0..=5 => as_played(model, who, :say_won(other, "Kubb"))
      6..=7 if model.guardians.get(who) is some(guardian) => (guardian, :remove_ward(who))
      6..=8 => (:admin, :remove(who))
      9 => (:hal, :hand_on(who, other))
      else => (:admin, :edit_details(who, name, house))
    }
  })
}

// With no phone and no guardian, a player can't move, and the admin's attempt is refused.
fn as_played(model: PlainParty, who: Who, move: Deed) -> (Who, Deed) {
  if who.has_phone() { return (who, move) }
  (model.guardians.get(who) else :admin, :play_as(who, move))
}

test "made-up comebacks pass on each end of a denial, by every way of coming to a name and house" {
  var passed_on = Set<(Text, Text)>()
  for seed in 0..16 {
    var model = opening_party()
    for (me, deed) in make_up_comebacks(u32(seed)) {
      earlier = copy model.denials
      _ = model.attempt(me, deed)
      if deed is not :join(_, _) | :add_gran(_, _) | :add_ward(_, _) | :edit_details(_, _, _) {
        continue
      }

      kind = Text("{deed}".cut('(').0)
      for i, slip in earlier {
        if model.denials[i].by != slip.by { _ = passed_on.add((copy kind, "by")) }
        if model.denials[i].against != slip.against { _ = passed_on.add((copy kind, "against")) }
      }
    }
  }

  expect passed_on.size == 4 * 2
}

// ## Doing it on the server

// Someone's id is only known once they've been on the roster.
data Street {
  clients: Map<Who, TestClient>,
  ids: Map<Who, Text> = Map(),
  looked_at: Map<Who, List<Report>> = Map(),  // by host
}

fn open_street(model: PlainParty) -> Street {
  var street = Street { clients: Map() }
  for who in [Who.ann, :bo, :cy, :di] { street.clients[who] = joined(who.name) }
  street.clients[:hal] = invited("hal", :host).0
  street.clients[:admin] = signed_in("admin")
  for who, house in model.houses {
    if who is :gran {
      street.send(:admin, :add_gran(who.name, house), model)
    } else {
      street.send(who, :join(who.name, house), model)
    }
  }

  street
}

fn Street.client(self, who: Who) -> read TestClient {
  @clients.get(who) else panic("they have no phone")
}

fn Street.id(self, who: Who) -> Text { @ids.get(who) else "nobody" }

fn Street.learn_ids(edit self) {
  for neighbor in @client(:admin).send(Server.players.roster()) {
    @ids[who_is(neighbor)] = neighbor.id
  }
}

// Their game as an up-to-date screen has it. If they have none, the call is still sent.
fn Street.seen(self, first: Who, second: Who) -> Seen<Game> {
  ids = [@id(first), @id(second)]
  listed = @client(:admin).send(Server.referee.matches())
  Seen.of(listed.first_where(it => ids.has(it.odd.id) and ids.has(it.even.id))?.game
    else Game { lawn_game: "Kubb", stage: :reported(:odd), changed_at: Moment.epoch() })
}

// Names change, so `look_for` says who each player is.
fn details_of(who: Who, name: Text, house: Int) -> Details {
  Details { name, house, look_for: who.name }
}

// `model` is the party before this deed.
fn Street.send(edit self, user: Who, deed: Deed, model: PlainParty, ward: Who? = none) {
  (client, me, ward_id) = (copy @client(user), ward else user, ward.map(who => @id(who)))
  match deed {
    :challenge(them, lawn_game) =>
      client.send(Server.games.challenge(@id(them), lawn_game, ward_id))
    :say_won(them, lawn_game) =>
      client.send(Server.games.report(@id(them), lawn_game, :won, ward_id))
    :say_lost(them, lawn_game) =>
      client.send(Server.games.report(@id(them), lawn_game, :lost, ward_id))
    :concede(them) => @answer(user, ward, them, :concede)
    :contest(them) => @answer(user, ward, them, :contest)
    :deny(them) => @answer(user, ward, them, :deny)
    :withdraw(them) => @answer(user, ward, them, :withdraw)
    :tell_hosts(them, note) => {
      earlier = model.card(me, them)?.notes.get(me) else ""
      _ = client.send(Server.games.tell_hosts(@id(them), Edit.of<NoteText>(earlier, note), ward_id))
    }
    :award(winner, loser, is_warned) => {
      @rule(me, winner, loser, :point_to(side_in(model, winner)), is_warned, model)
    }
    :throw_out(first, second) => @rule(me, first, second, :throw_out, false, model)
    :record(winner, loser, lawn_game, is_warned) =>
      client.send(Server.referee.record(@id(winner), @id(loser), lawn_game, is_warned))
    :look_at_reports => @looked_at[me] = every_game(client)
    :confirm_all => {
      confirmed = client.send(Server.referee.confirm_all(@looked_at.get(me) else []))
      expect confirmed == model.cards.count(card => model.would_confirm(me, card))
    }
    :blow_whistle => client.send(Server.party.blow_whistle())
    :resume => client.send(Server.party.resume())
    :join(name, house) => client.send(Server.players.join(details_of(me, name, house)))
    :add_gran(name, house) => client.send(Server.roster.add(details_of(:gran, name, house)))
    :remove(who) => client.send(Server.roster.remove(@id(who)))
    :edit_details(who, name, house) => {
      saved = details_of(who, model.name_of(who), model.houses.get(who) else house)
      change = Edit.of(saved, details_of(who, name, house))
      _ = client.send(Server.players.update(@id(who), change))
    }
    :set_on_break(who, is_on_break) =>
      client.send(Server.players.set_on_break(@id(who), is_on_break))
    :add_ward(who, name) => client.send(Server.household.add(name, who.name))
    :remove_ward(who) => client.send(Server.household.remove(@id(who)))
    :hand_on(who, to) => {
      from = model.guardians.get(who).map(it => @id(it))
      _ = client.send(handing_on(@id(who), from, to.map(it => @id(it))))
    }
    :play_as(who, move) => @send(user, move, model, who)
  }

  if deed is :join(_, _) | :add_gran(_, _) | :add_ward(_, _) { @learn_ids() }
}

fn Street.answer(self, user: Who, ward: Who?, them: Who, choice: Answer) {
  seen = @seen(ward else user, them)
  @client(user).send(Server.games.answer(@id(them), seen, choice, ward.map(who => @id(who))))
}

fn Street.rule(
  self,
  me: Who,
  first: Who,
  second: Who,
  verdict: Verdict,
  is_warned: Bool,
  model: PlainParty,
) {
  (odd, even) = if model.is_odd(first) { (first, second) } else { (second, first) }
  @client(me).send(Server.referee.rule(@id(odd), @id(even), @seen(odd, even), verdict, is_warned))
}

// Returns whether the server took it. A broken rule or a panic isn't a refusal, and fails the test.
fn Street.attempt(edit self, me: Who, deed: Deed, model: PlainParty) -> Bool {
  @send(me, deed, model) catch refusal {
    expect refusal.kind is :invalid | :forbidden | :not_found
    return false
  }

  true
}

// ## Comparing them

// A game's lawn game and stage, without its time.
type Shown = (Text, Stage)

fn shown(game: Game) -> Shown { (game.lawn_game, game.stage) }

fn side_in(model: PlainParty, who: Who) -> Side {
  if model.is_odd(who) { :odd } else { :even }
}

fn as_shown(model: PlainParty, card: Card) -> Shown {
  starter = side_in(model, card.players.0)
  stage: Stage = if card.winner is some(winner) {
    :won(side_in(model, winner), if card.is_ruling { :host } else { :loser })
  } else if card.claims.get(card.players.1) is some(theirs) {
    :disputed(starter, :also_won(theirs))
  } else if card.is_denied {
    :disputed(starter, :not_played)
  } else if card.is_challenge() {
    :challenged(starter)
  } else {
    :reported(starter)
  }

  (card.shown_lawn_game(), stage)
}

fn who_is(neighbor: Neighbor) -> Who {
  Who.from_name(neighbor.look_for) else panic("that isn't a description that was given")
}

fn expect_same_score(model: PlainParty) {
  board = anonymous().send(Server.scores.board())
  winners = model.cards.filter_map(card => card.winner)
  odds = winners.count(winner => model.is_odd(winner))
  expect (board.score.odds, board.score.evens) == (odds, winners.size - odds)
  expect board.unsettled == model.cards.count(card => card.claims.size > 0)
  expect board.is_over == model.is_over
}

fn expect_same_desk(client: TestClient, host: Who, model: PlainParty) {
  matches = client.send(Server.referee.matches())
  expect matches.size == model.cards.size
  for listed in matches {
    (odd, even) = (who_is(listed.odd), who_is(listed.even))
    card = model.card(odd, even) else panic("the model has no such game")
    expect model.is_odd(odd) and shown(listed.game) == as_shown(model, card)
    expect listed.may_rule == model.may_rule(host, card.players)
    expect listed.was_denied_before == model.was_denied_before(card)
    expect listed.warn_for.has(:odd) == model.is_warned_about(card, odd, even)
    expect listed.warn_for.has(:even) == model.is_warned_about(card, even, odd)
    notes = if model.may_rule(host, card.players) { copy card.notes } else { Map<Who, Text>() }
    expect listed.odd_note == (notes.get(odd) else "")
    expect listed.even_note == (notes.get(even) else "")
  }
}

fn expect_same_opponents(opponents: [Opponent], me: Who, model: PlainParty) {
  across = Who.all.filter(them => model.are_opposite(me, them))
  expect opponents.map(it => who_is(it.neighbor)).sorted_by(who => Int(who)) == across
  for opponent in opponents {
    them = who_is(opponent.neighbor)
    card = model.card(me, them)
    expect opponent.game.map(game => shown(game)) == card.map(it => as_shown(model, it))
    expect opponent.my_note == (card?.notes.get(me) else "")
    expect opponent.answers.has(:concede) == model.allows(me, :concede(them))
    expect opponent.answers.has(:contest) == model.allows(me, :contest(them))
    expect opponent.answers.has(:deny) == model.allows(me, :deny(them))
    expect opponent.answers.has(:withdraw) == model.allows(me, :withdraw(them))
  }
}

// Two people may tie, so this compares what they're ranked by.
fn expect_same_suggestions(suggestions: [Suggestion], me: Who, model: PlainParty) {
  home = model.houses.get(me) else 0
  free = Who.all.filter(them => {
    model.are_opposite(me, them) and model.card(me, them) is none and not model.on_break.has(them)
  })

  var best = free
    .map(them => (model.games_begun(them), ((model.houses.get(them) else 0) - home).abs()))
    .sorted()
  best.truncate(3)
  expect suggestions.all(it => free.has(who_is(it.neighbor)))
  expect suggestions.map(it => (Int(it.game_count), (it.neighbor.house - home).abs())) == best
}

fn expect_same_standings(ranking: [Standing], model: PlainParty) {
  expect ranking.size == model.houses.size
  for standing in ranking {
    who = who_is(standing.neighbor)
    expect standing.neighbor.name == model.name_of(who)
    expect standing.neighbor.house == model.houses.get(who)
    expect standing.neighbor.guardian?.name == model.guardians.get(who).map(it => model.name_of(it))
    expect standing.played == model.cards.count(card => card.has(who) and card.winner is not none)
    expect standing.won == model.cards.count(card => card.winner == who)
  }

  ranks = ranking.map(it => (-it.played, -it.won))
  expect ranks == ranks.sorted()
}

fn expect_same_screens(client: TestClient, me: Who, model: PlainParty) {
  mine = client.send(Server.afternoon.mine())
  expect_same_opponents(mine.opponents, me, model)
  expect_same_suggestions(mine.suggestions, me, model)
  standings = client.send(Server.standings.all())
  if model.may_see_roster(me) {
    expect_same_standings(standings.ranking, model)
  } else {
    expect standings == Standings { ranking: [], latest: [], pair_count: 0 }
  }

  expect client.send(Server.players.roster()).size
    == if model.may_see_roster(me) { model.houses.size } else { 0 }
  if me.is_host() { expect_same_desk(client, me, model) }

  waiting = model.cards.filter(card => card.winner is none and not card.is_disputed())
  members = client.send(Server.household.members())
  expect members.map(it => who_is(it.player)).sorted_by(who => Int(who))
    == Who.all.filter(who => model.houses.has(who) and model.head_of(who) == me)
  for member in members {
    who = who_is(member.player)
    expect member.waiting_count == waiting.count(card => card.players.1 == who)
    if who == me { continue }
    theirs = client.send(Server.afternoon.mine(member.player.id))
    expect_same_opponents(theirs.opponents, who, model)
    expect_same_suggestions(theirs.suggestions, who, model)
  }

  expect client.send(Server.afternoon.waiting_count())
    == waiting.count(card => model.head_of(card.players.1) == me)
  expect client.send(Server.afternoon.dispute_count())
    == model.cards.count(card => model.may_rule(me, card.players) and card.is_disputed())
}

fn expect_same_afternoon(deeds: [(Who, Deed)]) {
  play(() => {
    var model = opening_party()
    var street = open_street(model)
    for turn, (me, deed) in deeds {
      was_taken = street.attempt(me, deed, model)
      was_allowed = model.attempt(me, deed)
      expect (me, copy deed, was_taken) == (me, copy deed, was_allowed)
      expect_same_score(model)

      // Everyone takes turns to look at their phone.
      viewer = with_phones[turn % with_phones.size]
      expect_same_screens(street.client(viewer), viewer, model)
    }
  })
}

test "the server allows and shows just what a scorekeeper with a pencil would" (seed: u32)
    with scenarios {
  set_time_limit(5m)
  expect_same_afternoon(make_up_afternoon(seed))
}

test "it does so as households form, play and break up, too" (seed: u32) with scenarios {
  set_time_limit(5m)
  expect_same_afternoon(make_up_households(seed))
}

test "it does so as players leave, and others come to have their names and houses" (seed: u32)
    with scenarios {
  set_time_limit(5m)
  expect_same_afternoon(make_up_comebacks(seed))
}

test "it does so however often a result is corrected" (seed: u32) with scenarios {
  set_time_limit(5m)
  expect_same_afternoon(make_up_corrections(seed))
}

test "however a feud goes, the page tells a host of an earlier denial just if there was one" (
  seed: u32,
) with scenarios, test_tabs {
  set_time_limit(5m)
  play(() => {
    var model = opening_party()
    var street = open_street(model)
    for (me, deed) in make_up_feud(seed) {
      expect street.attempt(me, deed, model) == model.attempt(me, deed)
      card = model.card(:ann, :bo) else continue
      if not card.is_unanswered() { continue }
      desk = street.client(:hal).open_tab("/host")
      expect desk.texts(css(".{side_in(model, card.players.1).name} .says"))
        == [if model.was_denied_before(card) { denied_before } else { "Hasn't answered" }]
      desk.close()
    }
  })
}

test "however the roster changes, a name is refused just if it's taken at that house" (seed: u32)
    with scenarios {
  set_time_limit(5m)
  play(() => {
    var model = opening_party()
    var street = open_street(model)
    for (me, deed) in make_up_roster_changes(seed) {
      was_taken = street.attempt(me, deed, model)
      expect (me, copy deed, was_taken) == (me, copy deed, model.attempt(me, deed))
      expect_same_standings(street.client(:admin).send(Server.standings.all()).ranking, model)
    }
  })
}
