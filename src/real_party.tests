// Does the deeds of plain_party.tests on the real server, for whole_party.tests.
import calls { Edit, Seen }
import server/scenarios { TestClient }
import ../share/game { Game }
import ../share/street { Side }
import ./games { Answer, NoteText }
import ./helpers/accounts { invited, joined, signed_in }
import ./helpers/neighbors { handing_on }
import ./helpers/playing { every_game }
import ./household
import ./party
import ./plain_party { Deed, PlainParty, Who }
import ./players { Details, Neighbor }
import ./referee { Report, Verdict }
import ./roster

// Someone's id is only known once they've been on the roster.
pub type Street {
  clients: Map<Who, TestClient>,
  ids: Map<Who, Text> = Map(),
  looked_at: Map<Who, List<Report>> = Map(),  // by host
}

pub fn open_street(model: PlainParty) -> Street {
  var street = Street { clients: Map() }
  for who in [Who.ann, :bo, :cy, :di] { street.clients[who] = joined(who.name) }
  street.clients[:hal] = invited("hal", :host).0
  street.clients[:admin] = signed_in("admin")
  for who, house in model.houses {
    if who is :gran {
      street.send(:admin, :add_gran(who.name, house), model)
    } else {
      street.send(who, :join(who.name, house), model)
    }
  }

  street
}

pub fn Street.client(self, who: Who) -> read TestClient {
  @clients.get(who) else panic("they have no phone")
}

fn Street.id(self, who: Who) -> Text { @ids.get(who) else "nobody" }

fn Street.learn_ids(edit self) {
  for neighbor in @client(:admin).send(Server.players.roster()) {
    @ids[who_is(neighbor)] = neighbor.id
  }
}

// Their game as an up-to-date screen has it. If they have none, the call is still sent.
fn Street.seen(self, first: Who, second: Who) -> Seen<Game> {
  ids = [@id(first), @id(second)]
  listed = @client(:admin).send(Server.referee.matches())
  Seen.of(listed.first_where(it => ids.has(it.odd.id) and ids.has(it.even.id))?.game
    else Game { lawn_game: "Kubb", stage: :reported(:odd), changed_at: Moment.epoch() })
}

// Names change, so `look_for` says who each player is.
fn details_of(who: Who, name: Text, house: Int) -> Details {
  Details { name, house, look_for: who.name }
}

// `model` is the party before this deed.
fn Street.send(edit self, user: Who, deed: Deed, model: PlainParty, ward: Who? = none) {
  (client, me, ward_id) = (copy @client(user), ward else user, ward.map(who => @id(who)))
  match deed {
    :challenge(them, lawn_game) =>
      client.send(Server.games.challenge(@id(them), lawn_game, ward_id))
    :say_won(them, lawn_game) =>
      client.send(Server.games.report(@id(them), lawn_game, :won, ward_id))
    :say_lost(them, lawn_game) =>
      client.send(Server.games.report(@id(them), lawn_game, :lost, ward_id))
    :concede(them) => @answer(user, ward, them, :concede)
    :contest(them) => @answer(user, ward, them, :contest)
    :deny(them) => @answer(user, ward, them, :deny)
    :withdraw(them) => @answer(user, ward, them, :withdraw)
    :tell_hosts(them, note) => {
      earlier = model.card(me, them)?.notes.get(me) else ""
      _ = client.send(Server.games.tell_hosts(@id(them), Edit.of<NoteText>(earlier, note), ward_id))
    }
    :award(winner, loser, is_warned) => {
      @rule(me, winner, loser, :point_to(side_in(model, winner)), is_warned, model)
    }
    :throw_out(first, second) => @rule(me, first, second, :throw_out, false, model)
    :record(winner, loser, lawn_game, is_warned) =>
      client.send(Server.referee.record(@id(winner), @id(loser), lawn_game, is_warned))
    :look_at_reports => @looked_at[me] = every_game(client)
    :confirm_all => {
      confirmed = client.send(Server.referee.confirm_all(@looked_at.get(me) else []))
      expect confirmed == model.cards.count(card => model.would_confirm(me, card))
    }
    :blow_whistle => client.send(Server.party.blow_whistle())
    :resume => client.send(Server.party.resume())
    :join(name, house) => client.send(Server.players.join(details_of(me, name, house)))
    :add_gran(name, house) => client.send(Server.roster.add(details_of(:gran, name, house)))
    :remove(who) => client.send(Server.roster.remove(@id(who)))
    :edit_details(who, name, house) => {
      saved = details_of(who, model.name_of(who), model.houses.get(who) else house)
      change = Edit.of(saved, details_of(who, name, house))
      _ = client.send(Server.players.update(@id(who), change))
    }
    :set_on_break(who, is_on_break) =>
      client.send(Server.players.set_on_break(@id(who), is_on_break))
    :add_ward(who, name) => client.send(Server.household.add(name, who.name))
    :remove_ward(who) => client.send(Server.household.remove(@id(who)))
    :hand_on(who, to) => {
      from = model.guardians.get(who).map(it => @id(it))
      _ = client.send(handing_on(@id(who), from, to.map(it => @id(it))))
    }
    :play_as(who, move) => @send(user, move, model, who)
  }

  if deed is :join(_, _) | :add_gran(_, _) | :add_ward(_, _) { @learn_ids() }
}

fn Street.answer(self, user: Who, ward: Who?, them: Who, choice: Answer) {
  seen = @seen(ward else user, them)
  @client(user).send(Server.games.answer(@id(them), seen, choice, ward.map(who => @id(who))))
}

fn Street.rule(
  self,
  me: Who,
  first: Who,
  second: Who,
  verdict: Verdict,
  is_warned: Bool,
  model: PlainParty,
) {
  (odd, even) = if model.is_odd(first) { (first, second) } else { (second, first) }
  @client(me).send(Server.referee.rule(@id(odd), @id(even), @seen(odd, even), verdict, is_warned))
}

// Returns whether the server took it. A broken rule or a panic isn't a refusal, and fails the test.
pub fn Street.attempt(edit self, me: Who, deed: Deed, model: PlainParty) -> Bool {
  @send(me, deed, model) catch refusal {
    expect refusal.kind is :invalid | :forbidden | :not_found
    return false
  }

  true
}

pub fn who_is(neighbor: Neighbor) -> Who {
  Who.from_name(neighbor.look_for) else panic("that isn't a description that was given")
}

pub fn side_in(model: PlainParty, who: Who) -> Side {
  if model.is_odd(who) { :odd } else { :even }
}
