// A party as a scorekeeper with a pencil would run it from NOTES.md, for whole_party.tests to
// compare the server with. It uses none of the server's code, and knows nothing of stages.

// Hal is a host who plays, and the admin is one who starts off the roster.
pub type Who = ann | bo | cy | di | hal | admin | gran | kit | max

pub fn Who.has_account(self) -> Bool { self is not :gran | :kit | :max }

pub fn Who.is_host(self) -> Bool { self is :hal | :admin }

// Someone does each of these to the person that it names.
pub type Deed =
  | challenge(Who, lawn_game: Text)
  | say_won(Who, lawn_game: Text)
  | say_lost(Who, lawn_game: Text)
  | concede(Who)
  | contest(Who)
  | deny(Who)
  | withdraw(Who)
  | tell_hosts(Who, note: Text)
  | award(winner: Who, loser: Who, is_warned: Bool)
  | throw_out(Who, Who)
  | record(winner: Who, loser: Who, lawn_game: Text, is_warned: Bool)
  | look_at_reports  // The question about Confirm all then stays open, however often it's accepted.
  | confirm_all
  | blow_whistle
  | resume
  | join(name: Text, house: Int)
  | add_gran(name: Text, house: Int)
  | remove(Who)
  | edit_details(Who, name: Text, house: Int)
  | set_on_break(Who, Bool)
  | add_ward(Who, name: Text)
  | remove_ward(Who)
  | hand_on(Who, to: Who?)
  | play_as(Who, Deed)

// All that has been said about one pair's game. With no claims and no winner, it's a challenge.
pub data Card {
  players: (Who, Who),  // Whoever spoke first is first.
  lawn_game: Text,
  claims: Map<Who, Text> = Map(),          // what each says that they won at
  claimed_before: Map<Who, Text> = Map(),  // the same, once there's a winner
  is_denied: Bool = false,
  winner: Who? = none,
  is_ruling: Bool = false,
  notes: Map<Who, Text> = Map(),
  seen_by: Set<Who> = Set(),  // the hosts who have looked at it while it waited for an answer
}

pub fn Card.has(self, who: Who) -> Bool { @players.0 == who or @players.1 == who }
pub fn Card.is_challenge(self) -> Bool { @winner is none and @claims.size == 0 }
pub fn Card.is_disputed(self) -> Bool { @claims.size == 2 or @is_denied }
pub fn Card.is_unanswered(self) -> Bool { @claims.size == 1 and not @is_denied }

fn Card.won_by(self, winner: Who, is_ruling: Bool) -> Card {
  claimed_before = if @winner is none { @claims } else { @claimed_before }
  Card { players: @players, lawn_game: @lawn_game, claimed_before, winner, is_ruling }
}

// A win is at what its winner claimed, or else at what was reported.
pub fn Card.shown_lawn_game(self) -> Text {
  winner = @winner else return @lawn_game
  @claimed_before.get(winner) else @lawn_game
}

// A player, or the name and house that one had when they were removed.
pub type Bearer = player(Who) | removed(name: Text, house: Int)

// One answer of "We haven't played", with everyone who has come to carry either end of it. A
// guardian carries whatever is against their wards.
pub data Slip { first: (Who, Who), by: Set<Bearer>, against: Set<Bearer> }

pub data PlainParty {
  houses: Map<Who, Int>,  // the roster
  names: Map<Who, Text> = Map(),
  guardians: Map<Who, Who> = Map(),  // by ward
  on_break: Set<Who> = Set(),
  cards: List<Card> = [],
  denials: List<Slip> = [],
  is_over: Bool = false,
}

pub fn PlainParty.is_odd(self, who: Who) -> Bool { (@houses.get(who) else 0) % 2 == 1 }

pub fn PlainParty.are_opposite(self, first: Who, second: Who) -> Bool {
  @houses.has(first) and @houses.has(second) and @is_odd(first) != @is_odd(second)
}

pub fn PlainParty.card(self, first: Who, second: Who) -> Card? {
  @cards.first_where(card => card.players == (first, second) or card.players == (second, first))
}

pub fn PlainParty.games_begun(self, who: Who) -> Int { @cards.count(card => card.has(who)) }

// Whether the hosts should be told that this report's loser has denied an earlier one.
pub fn PlainParty.was_denied_before(self, card: Card) -> Bool {
  card.is_unanswered() and @needs_warning(card.players.0, card.players.1)
}

// Whether a host who would give this game to `winner` is first told of a denial.
pub fn PlainParty.is_warned_about(self, card: Card, winner: Who, loser: Who) -> Bool {
  not card.is_disputed() and card.winner is none and @needs_warning(winner, loser)
}

fn PlainParty.needs_warning(self, winner: Who, loser: Who) -> Bool {
  @denials.any(slip => slip.by.has(:player(loser)) and slip.against.has(:player(@head_of(winner))))
}

pub fn PlainParty.head_of(self, who: Who) -> Who { @guardians.get(who) else who }

pub fn PlainParty.wards_of(self, me: Who) -> List<Who> {
  Who.all.filter(who => @guardians.get(who) == me)
}

pub fn PlainParty.may_see_roster(self, me: Who) -> Bool { @houses.has(me) or me.is_host() }

pub fn PlainParty.may_rule(self, me: Who, players: (Who, Who)) -> Bool {
  me.is_host() and @head_of(players.0) != me and @head_of(players.1) != me
}

pub fn PlainParty.would_confirm(self, me: Who, card: Card) -> Bool {
  card.seen_by.has(me)
    and card.is_unanswered()
    and @may_rule(me, card.players)
    and not @was_denied_before(card)
}

// Does the deed if it's allowed, and returns whether it was.
pub fn PlainParty.attempt(edit self, me: Who, deed: Deed) -> Bool {
  if not @allows(me, deed) { return false }
  @carry_out(me, deed)
  true
}

pub fn PlainParty.allows(self, me: Who, deed: Deed) -> Bool {
  match deed {
    :challenge(them, _) => @may_start(me, them)
      and @card(me, them) is none
      and @head_of(them).has_account()
      and not @on_break.has(them)
    :say_won(them, _) | :say_lost(them, _) => @may_start(me, them) or @awaits_answer(me, them)
    :concede(them) => @has_claimed(them, me)
    :contest(them) => @has_claimed(them, me) and not @has_claimed(me, them)
    :deny(them) => @awaits_answer(me, them)
    :withdraw(them) =>
      @card(me, them) is some(card) and card.winner is none and not card.claims.has(them)
    :tell_hosts(them, _) => @card(me, them) is some(card) and card.is_disputed()
    :award(winner, loser, is_warned) => @may_rule(me, (winner, loser))
      and @card(winner, loser) is some(card)
      and (is_warned or not @is_warned_about(card, winner, loser))
    :throw_out(first, second) => @may_rule(me, (first, second)) and @card(first, second) is not none
    :record(winner, loser, _, is_warned) => @may_rule(me, (winner, loser))
      and @may_start(winner, loser)
      and (is_warned or not @needs_warning(winner, loser))
    :look_at_reports | :confirm_all | :blow_whistle | :resume => me.is_host()
    :join(name, house) => not @houses.has(me) and not @is_taken(me, name, house)
    :add_gran(name, house) => me.is_host() and not @is_taken(:gran, name, house)
    :remove(who) =>
      me.is_host() and @houses.has(who) and @games_begun(who) == 0 and @wards_of(who).is_empty()
    :edit_details(who, name, house) => @may_edit(me, who)
      and (@houses.get(who) == house or not @guardians.has(who))
      and @may_live_at(who, name, house)
      and @wards_of(who).all(
        ward => @may_live_at(ward, @name_of(ward), house) and tidied(@name_of(ward)) != tidied(name)
      )
    :set_on_break(who, _) => @may_edit(me, who)
    :add_ward(who, name) => @houses.get(me) is some(house) and not @is_taken(who, name, house)
    :remove_ward(who) => @guardians.get(who) == me and @games_begun(who) == 0
    :hand_on(who, to) => me.is_host() and @houses.has(who) and @may_hand_on(me, who, to)
    :play_as(who, move) => @guardians.get(who) == me and @allows(who, move)
  }
}

fn PlainParty.may_live_at(self, who: Who, name: Str, house: Int) -> Bool {
  (@is_odd(who) == (house % 2 == 1) or @games_begun(who) == 0) and not @is_taken(who, name, house)
}

fn PlainParty.may_hand_on(self, me: Who, who: Who, to: Who?) -> Bool {
  if @guardians.get(who) == to { return true }
  if @guardians.get(who) == me or who.has_account() { return false }
  guardian = to else return true
  guardian.has_account() and @houses.get(guardian) == @houses.get(who)
}

fn PlainParty.may_start(self, first: Who, second: Who) -> Bool {
  is_first_game = @card(first, second).map(card => card.is_challenge()) else true
  @are_opposite(first, second) and is_first_game and not @is_over
}

fn PlainParty.has_claimed(self, winner: Who, loser: Who) -> Bool {
  @card(winner, loser) is some(card) and card.claims.has(winner)
}

fn PlainParty.awaits_answer(self, me: Who, them: Who) -> Bool {
  @card(me, them) is some(card) and card.claims.has(them) and not card.is_disputed()
}

fn PlainParty.may_edit(self, me: Who, who: Who) -> Bool {
  @houses.has(who) and (me == who or @guardians.get(who) == me or me.is_host())
}

// Whether someone else on the roster has this name at this house.
pub fn PlainParty.is_taken(self, who: Who, name: Str, house: Int) -> Bool {
  @houses.any(
    (other, theirs) => other != who and theirs == house and tidied(@name_of(other)) == tidied(name)
  )
}

pub fn PlainParty.name_of(self, who: Who) -> Text { @names.get(who) else who.name }

fn tidied(name: Str) -> Text {
  var tidy = name.trim().lower_ascii()
  while tidy.contains("  ") { tidy = tidy.replace("  ", " ") }
  tidy
}

fn PlainParty.write_down(edit self, who: Who, name: Str, house: Int) {
  @names[who] = name
  @houses[who] = house
  @pass_on(:removed(tidied(name), house), :player(who))
  @share_with_guardian(who)
}

fn PlainParty.pass_on(edit self, from: Bearer, to: Bearer) {
  for edit slip in @denials {
    if slip.by.has(from) { _ = slip.by.add(to) }
    if slip.against.has(from) { _ = slip.against.add(to) }
  }
}

fn PlainParty.share_with_guardian(edit self, who: Who) {
  head = @head_of(who)
  for edit slip in @denials {
    if slip.against.has(:player(who)) { _ = slip.against.add(:player(head)) }
  }
}

fn PlainParty.carry_out(edit self, me: Who, deed: Deed) {
  match deed {
    :challenge(them, lawn_game) => @cards.push(Card { players: (me, them), lawn_game })
    :say_won(them, lawn_game) => {
      var card = @take_first_game(me, them, lawn_game)
      card.claims[me] = lawn_game
      @cards.push(card)
    }
    :say_lost(them, lawn_game) =>
      @cards.push(@take_first_game(me, them, lawn_game).won_by(them, false))
    :concede(them) => @cards.push(@take_card(me, them).won_by(them, false))
    :contest(them) => {
      var card = @take_card(me, them)
      card.claims[me] = copy card.lawn_game
      @cards.push(Card { ..card, is_denied: false })
    }
    :deny(them) => {
      @cards.push(Card { ..@take_card(me, them), is_denied: true })
      @denials.push(Slip {
        first: (me, them),
        by: Set.of([Bearer.player(me)]),
        against: Set.of([Bearer.player(them)]),
      })

      @share_with_guardian(them)
    }
    :withdraw(them) => _ = @take_card(me, them)
    :tell_hosts(them, note) => {
      var card = @take_card(me, them)
      card.notes[me] = note
      @cards.push(card)
    }
    :award(winner, loser, _) => @cards.push(@take_card(winner, loser).won_by(winner, true))
    :throw_out(first, second) => _ = @take_card(first, second)
    :record(winner, loser, lawn_game, _) =>
      @cards.push(@take_first_game(winner, loser, lawn_game).won_by(winner, true))
    :look_at_reports => {
      for edit card in @cards {
        if card.is_unanswered() { _ = card.seen_by.add(me) }
      }
    }
    :confirm_all => {
      @cards = @cards.map(card => {
        if @would_confirm(me, card) { card.won_by(card.players.0, true) } else { copy card }
      })
    }
    :blow_whistle => {
      @is_over = true
      @cards.retain(card => not card.is_challenge())
    }
    :resume => @is_over = false
    :join(name, house) => @write_down(me, name, house)
    :add_gran(name, house) => @write_down(:gran, name, house)
    :remove(who) | :remove_ward(who) => {
      house = @houses.swap_remove(who) else panic("they're on the roster")
      @pass_on(:player(who), :removed(tidied(@name_of(who)), house))
      _ = @on_break.swap_remove(who)
      _ = @guardians.swap_remove(who)

      // With no account, they're only known again by that name and house.
      if who.has_account() { return }
      for edit slip in @denials {
        _ = slip.by.swap_remove(:player(who))
        _ = slip.against.swap_remove(:player(who))
      }
    }
    :edit_details(who, name, house) => {
      @write_down(who, name, house)
      for ward in @wards_of(who) { @write_down(ward, @name_of(ward), house) }
    }
    :add_ward(who, name) => {
      @guardians[who] = me
      @write_down(who, name, @houses.get(me) else panic("they're on the roster"))
    }
    :hand_on(who, none) => _ = @guardians.swap_remove(who)
    :hand_on(who, some(guardian)) => {
      @guardians[who] = guardian
      @share_with_guardian(who)
    }
    :play_as(who, move) => @carry_out(who, move)
    :set_on_break(who, true) => _ = @on_break.add(who)
    :set_on_break(who, false) => _ = @on_break.swap_remove(who)
  }
}

// Takes the pair's card out of the pile, to be put back once it has been filled in.
fn PlainParty.take_card(edit self, first: Who, second: Who) -> Card {
  at = @cards.find_where(card => card.has(first) and card.has(second))
    else panic("they have no card")
  @cards.remove(at)
}

// The same, but they get a new card unless one of them has already claimed a win.
fn PlainParty.take_first_game(edit self, first: Who, second: Who, lawn_game: Text) -> Card {
  @cards.retain(card => not (card.has(first) and card.has(second) and card.is_challenge()))
  if @card(first, second) is none { return Card { players: (first, second), lawn_game } }
  @take_card(first, second)
}
