// Makes up afternoons for whole_party.tests. The tests here check what gets drawn, or else a change
// to the odds could quietly stop a rule from being tried.
import random
import ./plain_party { Deed, PlainParty, Who }

pub const with_accounts: List<Who> = Who.all.filter(who => who.has_account())
const grown_ups: List<Who> = Who.all.filter(who => who is not :kit | :max)

pub fn opening_party() -> PlainParty {
  PlainParty { houses: Map.of([(Who.ann, 1), (:bo, 2), (:cy, 5), (:hal, 4), (:gran, 3)], it => it) }
}

// Lists who tries what. Most deeds are drawn again if the model would refuse them, or the afternoon
// would seldom get far.
fn make_up(
  seed: u32,
  deed_count: Int,
  draw: fn(edit random.Rng, PlainParty) -> (Who, Deed),
) -> List<(Who, Deed)> {
  var dice = random.new(seed), model = opening_party(), deeds = List<(Who, Deed)>()
  while deeds.size < deed_count {
    (me, deed) = draw(edit dice, model)
    if model.attempt(me, deed) or dice.below(12) == 0 { deeds.push((me, deed)) }
  }

  deeds
}

// One deed, with the model on either side of it.
data Turn { me: Who, deed: Deed, was_allowed: Bool, before: PlainParty, after: PlainParty }

// The turns of one afternoon for each of the first few seeds.
fn turns_of(make_up_deeds: fn(u32) -> List<(Who, Deed)>, seed_count: Int = 8) -> List<Turn> {
  var turns = List<Turn>()
  for seed in 0..seed_count {
    var model = opening_party()
    for (me, deed) in make_up_deeds(u32(seed)) {
      before = copy model
      was_allowed = model.attempt(me, deed)
      turns.push(Turn { me, deed, was_allowed, before, after: model })
    }
  }

  turns
}

// Each kind of deed that was tried, and whether it was allowed.
fn kinds_in(turns: [Turn]) -> Set<(Text, Bool)> {
  Set.of(turns.map(turn => (Text(turn.deed.name), turn.was_allowed)))
}

pub fn make_up_afternoon(seed: u32) -> List<(Who, Deed)> {
  make_up(seed, 250, (dice, model) => {
    me = one_of(edit dice, with_accounts)
    (me, draw_deed(edit dice, me, model))
  })
}

fn one_of<T: Copy>(edit dice: random.Rng, choices: [T]) -> T {
  copy choices[dice.below(choices.size)]
}

// The first three are one name.
const spellings: List<Text> = ["Jo Lee", " jo  LEE ", "JO LEE", "JoLee", "Jo Lee Jr"]

fn draw_deed(edit dice: random.Rng, me: Who, model: PlainParty) -> Deed {
  (them, other) = (one_of(edit dice, grown_ups), one_of(edit dice, grown_ups))
  lawn_game = one_of<Text>(edit dice, ["Bocce", "Darts", "Kubb"])
  (name, house) = (one_of(edit dice, spellings), 1 + dice.below(8))
  match dice.below(104) {
    0..=7 => :challenge(them, lawn_game)
    8..=23 => :say_won(them, lawn_game)
    24..=27 => :say_lost(them, lawn_game)
    28..=33 => :concede(them)
    34..=40 => :contest(them)
    41..=50 => :deny(them)
    51..=56 => :withdraw(them)
    57..=66 => :tell_hosts(them, "It was {lawn_game}.")
    67..=71 => :award(them, other, dice.below(2) == 0)
    72..=83 => :throw_out(them, other)
    84..=86 => :record(them, other, lawn_game, dice.below(2) == 0)
    87 => :blow_whistle
    88..=89 => :resume
    90 if not me.is_host() => :add_gran(name, house)  // She's seldom off the roster for long.
    90..=91 => if model.houses.has(:gran) { :join(name, house) } else { :add_gran(name, house) }
    92..=94 => :remove(them)
    95..=97 => :edit_details(them, name, house)
    98..=99 => :look_at_reports
    100..=101 => :confirm_all
    else => :set_on_break(them, dice.below(2) == 0)
  }
}

test "made-up afternoons have every kind of deed, both allowed and refused" {
  expect kinds_in(turns_of(make_up_afternoon)).size == 2 * 20
}

// Ann and Bo report and deny over and over, and between games they leave, rejoin and change sides.
pub fn make_up_feud(seed: u32) -> List<(Who, Deed)> {
  make_up(seed, 40, (dice, _) => {
    (me, them) = one_of(edit dice, [(Who.ann, Who.bo), (Who.bo, Who.ann)])
    house = 1 + dice.below(2)
    match dice.below(24) {
      0..=6 => (me, :say_won(them, "Kubb"))
      7..=11 => (me, :deny(them))
      12..=14 => (me, :withdraw(them))
      15 => (me, :challenge(them, "Kubb"))
      16 => (me, :contest(them))
      17 => (me, :concede(them))
      18 => (:admin, :award(me, them, true))
      19 => (:admin, :throw_out(me, them))
      20 => (:admin, :remove(me))
      21 => (me, :join(me.name, house))
      else => (me, :edit_details(me, me.name, house))
    }
  })
}

test "made-up feuds have Ann report from each side, with and without an earlier denial" {
  var tried = Set<(Bool, Bool)>()
  for turn in turns_of(make_up_feud) {
    model = turn.after
    if model.card(:ann, :bo) is some(card) and card.claims.has(:ann) and card.is_unanswered() {
      _ = tried.add((model.is_odd(:ann), model.was_denied_before(card)))
    }
  }

  expect tried.size == 4
}

// Ann and Bo claim different lawn games, and a host keeps changing the result.
pub fn make_up_corrections(seed: u32) -> List<(Who, Deed)> {
  make_up(seed, 60, (dice, _) => {
    (me, them) = one_of(edit dice, [(Who.ann, Who.bo), (Who.bo, Who.ann)])
    lawn_game = one_of<Text>(edit dice, ["Bocce", "Darts", "Kubb"])
    match dice.below(24) {
      0..=13 => (me, :say_won(them, lawn_game))
      14 => (me, :say_lost(them, lawn_game))
      15 => (me, :deny(them))
      16 => (me, :contest(them))
      17..=18 => (me, :concede(them))
      19..=22 => (:admin, :award(me, them, true))
      else => (:admin, :throw_out(me, them))
    }
  })
}

// People come and go, and change their details, with few names and houses to choose from.
pub fn make_up_roster_changes(seed: u32) -> List<(Who, Deed)> {
  var dice = random.new(seed), model = opening_party()
  List.filled_by(60, _ => {
    who = one_of(edit dice, grown_ups)
    (name, house) = (one_of(edit dice, spellings), 1 + dice.below(2))
    me = if who is :gran or dice.below(2) == 0 { Who.admin } else { who }
    turn: (Who, Deed) = if not model.houses.has(who) {
      if who is :gran { (me, :add_gran(name, house)) } else { (who, :join(name, house)) }
    } else if dice.below(3) == 0 {
      (:admin, :remove(who))
    } else {
      (me, :edit_details(who, name, house))
    }

    _ = model.attempt(turn.0, turn.1)
    turn
  })
}

test "made-up changes to the roster have a join, an addition and an edit, both allowed and refused" {
  turns = turns_of(make_up_roster_changes).filter(turn => turn.deed is not :remove(_))
  expect kinds_in(turns).size == 2 * 3
}

// Households form, play, move and hand their wards on, with few houses to choose from.
pub fn make_up_households(seed: u32) -> List<(Who, Deed)> {
  make_up(seed, 200, (dice, model) => {
    adults: List<Who> = [:ann, :bo, :hal]
    wards: List<Who> = [:gran, :kit, :max]
    (me, ward) = (one_of(edit dice, adults), one_of(edit dice, wards))
    (them, other) = (one_of(edit dice, adults + wards), one_of(edit dice, adults + wards))
    (host, is_warned) = (one_of(edit dice, [Who.admin, :hal, me]), dice.below(2) == 0)
    (name, house) = (one_of(edit dice, spellings), 1 + dice.below(3))
    move = one_of<Deed>(edit dice, [
      :challenge(them, "Kubb"),
      :say_won(them, "Kubb"),
      :say_won(them, "Darts"),
      :say_lost(them, "Kubb"),
      :concede(them),
      :contest(them),
      :deny(them),
      :deny(them),
      :deny(them),
      :withdraw(them),
      :withdraw(them),
      :tell_hosts(them, "Ask {name}."),
    ])

    match dice.below(43) {
      0..=19 => (me, :play_as(ward, move))
      20..=27 => (me, move)
      28..=29 if not model.houses.has(ward) => (me, :add_ward(ward, name))
      28 => (me, :remove_ward(ward))
      29 => (host, :remove(them))
      30 if not model.houses.has(me) => (me, :join(name, house))
      30 => (me, :set_on_break(them, dice.below(2) == 0))
      31 => (host, :edit_details(them, name, house))
      32..=33 => (host, :hand_on(them, if dice.below(8) == 0 { none } else { some(other) }))
      34 => (host, :award(them, other, is_warned))
      35 => (host, :record(them, other, "Kubb", is_warned))
      36..=37 => (host, :look_at_reports)
      38 => (host, :confirm_all)
      else => (host, :throw_out(them, other))
    }
  })
}

test "made-up households try each of their deeds, and share a denial" {
  turns = turns_of(make_up_households)
  tried = kinds_in(turns)
  for kind in ["add_ward", "remove_ward", "hand_on", "play_as", "edit_details", "award", "record"] {
    expect (kind, tried.count(it => it.0 == kind)) == (kind, 2)
  }

  expect turns.any(turn => has_shared_denial(turn.after))
}

// Whether a report is marked for a denial that wasn't between its own two players.
fn has_shared_denial(model: PlainParty) -> Bool {
  model.cards.any(card => {
    (reporter, denier) = card.players
    model.was_denied_before(card) and model.denials.all(it => it.first != (denier, reporter))
  })
}

test "made-up households have Confirm all give a point, and leave a report out for each reason" {
  var outcomes = Set<Text>()
  for turn in turns_of(make_up_households) {
    (me, model) = (turn.me, turn.before)
    if turn.deed is not :confirm_all or not me.is_host() { continue }
    for card in model.cards {
      if not card.is_unanswered() { continue }
      if model.would_confirm(me, card) { _ = outcomes.add("confirmed") }
      if not card.seen_by.has(me) {
        _ = outcomes.add("new")
        continue
      }

      if not model.may_rule(me, card.players) { _ = outcomes.add("their own") }
      if model.was_denied_before(card) { _ = outcomes.add("denied") }
    }
  }

  expect outcomes.size == 4
}

// A few reports are denied, and many people then come and go under few names and houses. Each game
// is taken back before the next deed, so that anyone can leave or cross the street.
pub fn make_up_comebacks(seed: u32) -> List<(Who, Deed)> {
  make_up(seed, 120, (dice, model) => {
    if model.cards.first() is some(card) {
      (reporter, loser) = card.players
      if card.is_unanswered() and model.denials.size < 3 and dice.below(2) == 0 {
        return as_played(model, loser, :deny(reporter))
      }

      return as_played(model, reporter, :withdraw(loser))
    }

    (who, other) = (one_of(edit dice, Who.all), one_of(edit dice, Who.all))
    (name, house) = (one_of(edit dice, spellings), 1 + dice.below(2))
    if not model.houses.has(who) {
      if who.has_account() { return (who, :join(name, house)) }
      if who is :gran { return (:admin, :add_gran(name, house)) }
      return (one_of(edit dice, with_accounts), :add_ward(who, name))
    }

    match dice.below(12) {
      0..=5 => as_played(model, who, :say_won(other, "Kubb"))
      6..=7 if model.guardians.get(who) is some(guardian) => (guardian, :remove_ward(who))
      6..=8 => (:admin, :remove(who))
      9 => (:hal, :hand_on(who, other))
      else => (:admin, :edit_details(who, name, house))
    }
  })
}

// With no phone and no guardian, a player can't move, and the admin's attempt is refused.
fn as_played(model: PlainParty, who: Who, move: Deed) -> (Who, Deed) {
  if who.has_account() { return (who, move) }
  (model.guardians.get(who) else :admin, :play_as(who, move))
}

test "made-up comebacks pass on each end of a denial, by every way of coming to a name and house" {
  var passed_on = Set<(Text, Text)>()
  for turn in turns_of(make_up_comebacks, seed_count: 16) {
    Turn { deed, before, after, .. } = turn
    if deed is not :join(_, _) | :add_gran(_, _) | :add_ward(_, _) | :edit_details(_, _, _) {
      continue
    }

    for i, slip in before.denials {
      if after.denials[i].by != slip.by { _ = passed_on.add((deed.name, "by")) }
      if after.denials[i].against != slip.against { _ = passed_on.add((deed.name, "against")) }
    }
  }

  expect passed_on.size == 4 * 2
}
