// Whole afternoons of made-up play, against the real server and a plain model of it.
import calls { Edit, Seen }
import random
import server/scenarios { TestClient }
import ../share/game { Game, LawnGame }
import ../share/street { HouseNumber, Side }
import ./account { joined, signed_in }
import ./games { Answer, NoteText }
import ./main { play }
import ./party
import ./people { invited }
import ./plain_party { Deed, PlainParty, Who }
import ./players { Details }
import ./referee { Verdict, score }
import ./roster

fn opening_party() -> PlainParty {
  PlainParty { houses: Map.of([(Who.ann, 1), (:bo, 2), (:cy, 5), (:hal, 4), (:gran, 3)], it => it) }
}

// ## Making up an afternoon

const deed_count = 250

// Lists who tries what. Most deeds are drawn again if the model would refuse them, or the afternoon
// would seldom get far.
fn make_up_afternoon(seed: u32) -> List<(Who, Deed)> {
  var dice = random.new(seed), model = opening_party(), deeds = List<(Who, Deed)>()
  while deeds.size < deed_count {
    me = one_of(edit dice, Who.all.filter(who => who != :gran))
    deed = draw_deed(edit dice, model)
    if model.attempt(me, deed) or dice.below(12) == 0 { deeds.push((me, deed)) }
  }

  deeds
}

fn one_of<T: Copy>(edit dice: random.Rng, choices: [T]) -> T {
  copy choices[dice.below(choices.size)]
}

fn draw_deed(edit dice: random.Rng, model: PlainParty) -> Deed {
  (them, other) = (one_of(edit dice, Who.all), one_of(edit dice, Who.all))
  lawn_game = one_of<Text>(edit dice, ["Bocce", "Darts", "Kubb"])
  house = 1 + dice.below(8)
  match dice.below(100) {
    0..=7 => :challenge(them, lawn_game)
    8..=23 => :say_won(them, lawn_game)
    24..=27 => :say_lost(them, lawn_game)
    28..=33 => :concede(them)
    34..=40 => :contest(them)
    41..=50 => :deny(them)
    51..=56 => :withdraw(them)
    57..=66 => :tell_hosts(them, "It was {lawn_game}.")
    67..=71 => :award(them, other)
    72..=83 => :throw_out(them, other)
    84..=86 => :record(them, other, lawn_game)
    87 => :blow_whistle
    88..=89 => :resume
    90..=91 => if model.houses.has(:gran) { :join(house) } else { :add_gran(house) }
    92..=94 => :remove(them)
    95..=97 => :move_house(them, house)
    else => :set_on_break(them, dice.below(2) == 0)
  }
}

// Otherwise a change to the odds above could quietly stop a rule from being tried.
test "made-up afternoons have every kind of deed, both allowed and refused" {
  var tried = Set<(Text, Bool)>()
  for seed in 0..8 {
    var model = opening_party()
    for (me, deed) in make_up_afternoon(u32(seed)) {
      _ = tried.add((Text("{deed}".cut('(').0), model.attempt(me, deed)))
    }
  }

  expect tried.size == 2 * 18
}

// ## Doing it on the server

// Someone's id is only known once they've been on the roster.
data Street { clients: Map<Who, TestClient>, ids: Map<Who, Text> = Map() }

fn open_street(model: PlainParty) -> Street {
  var street = Street { clients: Map() }
  for who in [Who.ann, :bo, :cy, :di] { street.clients[who] = joined(who.name) }
  street.clients[:hal] = invited("hal", :host).0
  street.clients[:admin] = signed_in("admin")
  for who, house in model.houses {
    if who is :gran {
      street.send(:admin, :add_gran(house), model)
    } else {
      street.send(who, :join(house), model)
    }
  }

  street
}

fn Street.client(self, who: Who) -> read TestClient {
  @clients.get(who) else panic("they have no phone")
}

fn Street.id(self, who: Who) -> Text { @ids.get(who) else "nobody" }

fn Street.learn_ids(edit self) {
  for neighbor in @client(:admin).send(Server.players.roster()) {
    @ids[Who.from_name(neighbor.name) else panic("that isn't a name that was given")] = neighbor.id
  }
}

// Their game as an up-to-date screen has it. If they have none, the call is still sent.
fn Street.seen(self, first: Who, second: Who) -> Seen<Game> {
  ids = [@id(first), @id(second)]
  listed = @client(:admin).send(Server.referee.matches())
  Seen.of(listed.first_where(it => ids.has(it.odd.id) and ids.has(it.even.id))?.game
    else Game { lawn_game: "Kubb", stage: :reported(:odd), changed_at: Moment.epoch() })
}

fn details_of(who: Who, house: Int) -> Details { Details { name: who.name, house, look_for: "" } }

// `model` is the party before this deed.
fn Street.send(edit self, me: Who, deed: Deed, model: PlainParty) {
  client = copy @client(me)
  match deed {
    :challenge(them, lawn_game) => client.send(Server.games.challenge(@id(them), lawn_game))
    :say_won(them, lawn_game) => client.send(Server.games.report(@id(them), lawn_game, :won))
    :say_lost(them, lawn_game) => client.send(Server.games.report(@id(them), lawn_game, :lost))
    :concede(them) => @answer(me, them, :concede)
    :contest(them) => @answer(me, them, :contest)
    :deny(them) => @answer(me, them, :deny)
    :withdraw(them) => @answer(me, them, :withdraw)
    :tell_hosts(them, note) => {
      earlier = model.card(me, them)?.notes.get(me) else ""
      _ = client.send(Server.games.tell_hosts(@id(them), Edit.of<NoteText>(earlier, note)))
    }
    :award(winner, loser) => {
      @rule(me, winner, loser, :point_to(if model.is_odd(winner) { :odd } else { :even }), model)
    }
    :throw_out(first, second) => @rule(me, first, second, :throw_out, model)
    :record(winner, loser, lawn_game) =>
      client.send(Server.referee.record(@id(winner), @id(loser), lawn_game))
    :blow_whistle => client.send(Server.party.blow_whistle())
    :resume => client.send(Server.party.resume())
    :join(house) => client.send(Server.players.join(details_of(me, house)))
    :add_gran(house) => client.send(Server.roster.add(details_of(:gran, house)))
    :remove(who) => client.send(Server.roster.remove(@id(who)))
    :move_house(who, house) => {
      change = Edit.of(details_of(who, model.houses.get(who) else house), details_of(who, house))
      _ = client.send(Server.players.update(@id(who), change))
    }
    :set_on_break(who, is_on_break) =>
      client.send(Server.players.set_on_break(@id(who), is_on_break))
  }

  if deed is :join(_) | :add_gran(_) { @learn_ids() }
}

fn Street.answer(self, me: Who, them: Who, choice: Answer) {
  @client(me).send(Server.games.answer(@id(them), @seen(me, them), choice))
}

fn Street.rule(self, me: Who, first: Who, second: Who, verdict: Verdict, model: PlainParty) {
  (odd, even) = if model.is_odd(first) { (first, second) } else { (second, first) }
  @client(me).send(Server.referee.rule(@id(odd), @id(even), @seen(odd, even), verdict))
}

// Returns whether the server took it. A broken rule or a panic isn't a refusal, and fails the test.
fn Street.attempt(edit self, me: Who, deed: Deed, model: PlainParty) -> Bool {
  @send(me, deed, model) catch refusal {
    expect refusal.kind is :invalid | :forbidden | :not_found
    return false
  }

  true
}

// ## Comparing them

test "the server takes just the deeds that a scorekeeper would, and has their score" (seed: u32)
    with scenarios {
  set_time_limit(2m)
  play(() => {
    var model = opening_party()
    var street = open_street(model)
    for (me, deed) in make_up_afternoon(seed) {
      was_taken = street.attempt(me, deed, model)
      was_allowed = model.attempt(me, deed)
      expect (me, copy deed, was_taken) == (me, copy deed, was_allowed)

      winners = model.cards.filter_map(card => card.winner)
      odds = winners.count(winner => model.is_odd(winner))
      expect score() == (odds, winners.size - odds)
    }
  })
}
