// What the server saves, and the rules that it follows. Rows are held in memory, and each change is
// synced to a log on disk before the reply is sent.
import unicode
import server/members
import server/private_rows { Private }
import server/saved_state
import server/store
import ../share/game { Game }
import ../share/street { HouseNumber, Side, side_of }
import ./game_rules { Change, part_in }
import ./pair { Pair }
import ./roles { Role }

// A form shows the message that follows each `where`.
pub type UserName = Text
  where not it.is_blank() and it.char_count() <= 100, "Enter a name of up to 100 characters."

pub type PartyName = Text
  where not it.is_blank() and it.char_count() <= 60, "Enter a name of up to 60 characters."

pub type LookFor = Text where it.char_count() <= 80, "Keep it to 80 characters."

// A player's side isn't saved, since it follows from their house number.
pub data Player {
  house: HouseNumber,
  look_for: LookFor = "",  // how a neighbor who has never met them can pick them out
  is_on_break: Bool = false,
  has_phone: Bool = true,  // If not, someone else has added them, and they have no account.

  // The player who looks after them, whose ward they are. A guardian and their wards are a
  // household.
  guardian_id: Text? = none,
}

pub const max_wards = 8

pub data PlayerIndexes { guardian: store.Index<Text> }

pub PlayerIndexes is store.Indexes<Text, Player> {
  fn add_keys(edit self, _id: Text, player: Player) {
    if player.guardian_id is some(id) { @guardian.add(id) }
  }
}

pub type NoteText = Text where it.char_count() <= 500, "Keep it to 500 characters."

// What one player has told the hosts about a dispute. Neighbors have to go on living opposite each
// other, so the other player never sees it.
pub data Note { text: NoteText }

// One player has answered another's report with "We haven't played". Its key says who they are.
pub data Denial {}

pub data DenialIndexes { denier: store.Index<Text> }

pub DenialIndexes is store.Indexes<(Text, Text), Denial> {
  fn add_keys(edit self, key: (Text, Text), _denial: Denial) { @denier.add(key.1) }
}

pub data GameIndexes { odd: store.Index<Text>, even: store.Index<Text> }

pub GameIndexes is store.Indexes<Pair, Game> {
  fn add_keys(edit self, pair: Pair, _game: Game) {
    @odd.add(pair.odd)
    @even.add(pair.even)
  }
}

pub type State {
  pub party_name: PartyName = "Our block party",
  pub is_over: Bool = false,  // whether the final whistle has gone

  // By user id, or by an id of its own for a player who has no account. Show these to others, and
  // not email addresses.
  pub names: store.Table<Text, UserName> = store.Table(),

  // By the same ids.
  pub players: store.Table<Text, Player, store.InMemory, PlayerIndexes> = store.Table(),
  pub games: store.Table<Pair, Game, store.InMemory, GameIndexes> = store.Table(),

  // By the ids of the note's author and their opponent. A guardian writes one in their ward's name,
  // so it stays with the ward.
  pub notes: store.Table<(Text, Text), Private<Note>> = store.Table(),

  // The denials that no game shows any more, by the ids of the reporter and of the player who
  // denied it. That's not a Pair, since the two may change sides once their game has gone. When a
  // ward leaves a household, theirs are copied to their guardian's id. When anyone leaves the
  // roster, theirs are copied to their `listing`, and from there to whoever comes to have it.
  past_denials: store.Table<(Text, Text), Denial, store.InMemory, DenialIndexes> = store.Table(),
}

pub State is store.Tables

pub const database = saved_state.Database<State>.new()

// Users sign in with an email address that they've shown is theirs. Their session is in a cookie.
pub const store_options: saved_state.Options = saved_state.Options {
  members: members.Options {
    token_transport: :cookie,
    names: :confirmed_emails,
    // So that an admin who leaves can be removed by another. Any admin can then demote or disable
    // the rest.
    top_role: Role.admin.rank(),
  },
}

pub State is saved_state.Stored {
  keeps_members = true
  keeps_jobs = true
  staff_role = Role.host.rank()  // The lowest rank for an export that takes `Staff`.

  // This runs after every change, whichever mutation made it. If a rule is broken, nothing is
  // saved. Each `proved require` also has `stet prove` show that no mutation can break its rule.
  fn rules(before: State, after: State, edit tx: saved_state.Tx) {
    State { party_name, is_over, names, players, games, notes, past_denials } = after
    is_host = tx.role >= Role.host.rank()

    is_same_party = party_name == before.party_name and is_over == before.is_over
    kept_party =
      tx.keeps_rule("only a host names the party or blows the whistle", is_same_party or is_host)
    proved require kept_party

    only_own_details = names.all_changes(
      before.names,
      (id, _, _) => is_own_entry(before, after, tx.user_id, id),
    )
      and players.all_changes(
        before.players,
        (id, _, _) => is_own_entry(before, after, tx.user_id, id),
      )
    kept_details = tx.keeps_rule(
      "only you, your guardian and the hosts can change your details",
      only_own_details or is_host,
    )
    proved require kept_details

    hosts_choose = players.all_changes(before.players, (_, old_player, new_player) => {
      player = new_player else return true
      if player.guardian_id == old_player?.guardian_id { return true }
      if old_player is none and player.guardian_id == tx.user_id { return true }
      is_host and old_player?.guardian_id != tx.user_id
    })

    kept_hosts_choose =
      tx.keeps_rule("only a host who isn't their guardian hands a player on", hosts_choose)
    proved require kept_hosts_choose

    few_wards = players.all_new_values(
      before.players,
      player => player.guardian_id,
      guardian_id => {
        id = guardian_id else return true
        after.ward_count(id) <= 8
      },
    )

    kept_few_wards = tx.keeps_rule("nobody looks after more than eight players", few_wards)
    proved require kept_few_wards

    // `invariants` guards this. Here it's proved that no mutation would be stopped by that guard.
    if not tx.skips_proof {
      proved require if before.is_valid() { after.households_are_whole() }
    }

    // This isn't an invariant, since an earlier release may have saved two such players.
    no_namesakes = names.all_changes(before.names, (id, old_name, new_name) => {
      new_name == old_name or not after.has_namesake(id)
    })
      and players.all_changes(before.players, (id, old_player, new_player) => {
        new_player?.house == old_player?.house or not after.has_namesake(id)
      })

    kept_no_namesakes =
      tx.keeps_rule("no change gives two players one name at one house", no_namesakes)
    proved require kept_no_namesakes

    own_notes = notes.all_changes(before.notes, (key, _, note) => {
      note is none or (before.acts_for(tx.user_id, key.0) and note?.owner == key.0)
    })

    kept_own_notes = tx.keeps_rule("nobody writes a note in another's name", own_notes)
    proved require kept_own_notes

    notes_stay = notes.all_changes(before.notes, (key, _, note) => {
      note is not none
        or before.acts_for(tx.user_id, key.0)
        or not after.are_in_dispute(key.0, key.1)
    })

    // Its proof needs to know that two people's game is only ever saved one way round.
    tx.guard_rule("while a dispute is open, only a note's author can remove it", notes_stay)
    if not tx.skips_proof {
      proved require if before.is_valid() { notes_stay }
    }

    to_own_games = games.all_changes(before.games, (pair, old_game, new_game) => {
      change_by(tx, before, pair, old_game, new_game).is_by_player_or_host()
    })

    kept_to_own_games =
      tx.keeps_rule("only its players and the hosts can touch a game", to_own_games)
    proved require kept_to_own_games

    loser_confirms = games.all_changes(before.games, (pair, old_game, new_game) => {
      change_by(tx, before, pair, old_game, new_game).is_confirmed_by_loser_or_host()
    })

    tx.guard_rule("only the loser or a host confirms a win", loser_confirms)

    // This is the harm that the rule above is for, so it doesn't ask who is playing which part.
    no_own_wins = games.all_changes(before.games, (pair, old_game, new_game) => {
      some(:won(side, _)) = new_game?.stage else return true
      winner = pair.player(side)
      new_game == old_game
        or not (before.acts_for(tx.user_id, winner) or after.acts_for(tx.user_id, winner))
    })

    tx.guard_rule("nobody confirms a win for their own household", no_own_wins)

    results = games.all_changes(before.games, (pair, old_game, new_game) => {
      change_by(tx, before, pair, old_game, new_game).keeps_confirmed_result()
    })

    kept_results = tx.keeps_rule("only a host can change a confirmed result", results)
    proved require kept_results

    own_words = games.all_changes(before.games, (pair, old_game, new_game) => {
      change_by(tx, before, pair, old_game, new_game).speaks_only_for_self()
    })

    tx.guard_rule("nobody reports or disputes in another's name", own_words)

    first_games = games.all_changes(before.games, (pair, old_game, new_game) => {
      change_by(tx, before, pair, old_game, new_game).keeps_first_game()
    })

    tx.guard_rule("only the first game counts", first_games)

    // Their proofs need to know that no user acts for both players of a game.
    if not tx.skips_proof {
      proved require if before.is_valid() { loser_confirms }
      proved require if before.is_valid() { no_own_wins }
      proved require if before.is_valid() { own_words }
      proved require if before.is_valid() { first_games }
    }

    in_time = games.all_changes(before.games, (pair, old_game, new_game) => {
      not before.is_over or not change_by(tx, before, pair, old_game, new_game).adds_game()
    })

    kept_in_time = tx.keeps_rule("no new game is reported after the final whistle", in_time)
    proved require kept_in_time

    denials_last = games.all_changes(before.games, (pair, old_game, new_game) => {
      key = denial_in(pair, old_game) else return true
      denial_in(pair, new_game) == key or past_denials.has(key)
    }) and past_denials.all_changes(before.past_denials, (_, _, denial) => denial is not none)

    kept_denials = tx.keeps_rule("a denial is never forgotten", denials_last)
    proved require kept_denials

    denials_stay = players.all_changes(before.players, (id, old_player, new_player) => {
      guardian_id = old_player?.guardian_id else return true
      new_player?.guardian_id == guardian_id
        or before.deniers_of(id).all(denier => past_denials.has((guardian_id, denier)))
    })

    kept_denials_stay =
      tx.keeps_rule("a household keeps the denials of a ward who leaves", denials_stay)
    proved require kept_denials_stay

    denials_wait = players.all_changes(before.players, (id, _, new_player) => {
      new_player is not none or leaves_denials(before, after, id)
    })

    kept_denials_wait =
      tx.keeps_rule("a removed player's denials stay with their name and house", denials_wait)
    proved require kept_denials_wait

    denials_return = names.all_changes(
      before.names,
      (id, _, _) => takes_on_denials(before, after, id),
    ) and players.all_changes(before.players, (id, _, _) => takes_on_denials(before, after, id))
    kept_denials_return =
      tx.keeps_rule("whoever comes to have a name and house carries its denials", denials_return)
    proved require kept_denials_return

    real_denials = past_denials.all_changes(before.past_denials, (key, old_denial, _) => {
      old_denial is not none
        or before.household_of(key.0).any(id => before.was_denied(id, key.1))
        or is_taken_on(before, after, key)
        or before.players.all()
          .keys()
          .any(id => not players.has(id) and is_left_by(before, id, key))
    })

    kept_real_denials = tx.keeps_rule("nobody makes up a denial", real_denials)
    proved require kept_real_denials
  }

  // These hold for all of the rows, so a new release also tests them on the data that it starts
  // with.
  fn invariants(before: State, after: State, edit checks: saved_state.Checks) {
    State { players, games, notes, .. } = after

    // It takes two rules to keep a game across the street, since a player can change houses.
    is_across = games.all_changes(before.games, (pair, old_game, new_game) => {
      is_new = old_game is none and new_game is not none
      not is_new or after.is_across_street(pair)
    })

    kept_across = checks.keeps_rule("a game is between an odd house and an even one", is_across)
    proved require kept_across

    sides_stay = players.all_changes(before.players, (id, old_player, new_player) => {
      old_side = old_player.map(player => side_of(player.house))
      new_side = new_player.map(player => side_of(player.house))
      old_side is none
        or new_side == old_side
        or (games.count_by(it => it.odd, id) == 0 and games.count_by(it => it.even, id) == 0)
    })

    kept_sides = checks.keeps_rule("a player who has a game stays on their side", sides_stay)
    proved require kept_sides

    // A household can be broken by a change to a ward, or to their guardian.
    wards_stay = players.all_changes(before.players, (id, _, _) => after.lives_with_guardian(id))
    checks.guard_rule("a ward has no account, and lives with a guardian who has one", wards_stay)

    guardians_stay = players.all_changes(before.players, (id, _, _) => {
      after.wards_of(id).all(ward => after.lives_with_guardian(ward))
    })

    checks.guard_rule("a guardian leaves no ward behind", guardians_stay)

    // This takes two rules as well, since a note can be added, or its dispute can end.
    is_on_dispute = notes.all_changes(before.notes, (key, _, note) => {
      note is none or after.are_in_dispute(key.0, key.1)
    })

    kept_on_dispute = checks.keeps_rule("a note can only be added to a dispute", is_on_dispute)
    proved require kept_on_dispute

    none_left = games.all_changes(before.games, (pair, old_game, new_game) => {
      has_ended = is_disputed(old_game) and not is_disputed(new_game)
      not has_ended or not (notes.has((pair.odd, pair.even)) or notes.has((pair.even, pair.odd)))
    })

    kept_none_left = checks.keeps_rule("a dispute can't end and leave a note behind", none_left)
    proved require kept_none_left

    proved require if before.is_valid() and checks.have_passed() { after.is_valid() }
  }
}

// Whether this is the user, one of their wards, or a newcomer whom they're adding as one.
fn is_own_entry(before: State, after: State, user_id: Str, id: Str) -> Bool {
  is_new = not before.names.has(id) and not before.players.has(id)
  before.acts_for(user_id, id) or (is_new and after.guardian_of(id) == user_id)
}

fn leaves_denials(before: State, after: State, id: Str) -> Bool {
  listing = before.listing_of(id) else return true
  has_passed_on(before, after, id, listing)
}

fn takes_on_denials(before: State, after: State, id: Str) -> Bool {
  listing = after.listing_of(id) else return true
  before.listing_of(id) == listing or has_passed_on(before, after, listing, id)
}

// Whether `to` now has each of the past denials that `from` had, at either end.
fn has_passed_on(before: State, after: State, from: Str, to: Str) -> Bool {
  before.past_deniers_of(from).all(denier => after.past_denials.has((to, denier)))
    and before.past_reporters_to(from).all(reporter => after.past_denials.has((reporter, to)))
}

// Whether this is a denial that was saved under the listing of one of its players, or of both.
fn is_taken_on(before: State, after: State, key: (Text, Text)) -> Bool {
  (reporter, denier) = (after.listing_of(key.0) else key.0, after.listing_of(key.1) else key.1)
  before.past_denials.has((reporter, key.1))
    or before.past_denials.has((key.0, denier))
    or before.past_denials.has((reporter, denier))
}

// Whether this is a denial of the leaver's, with their listing in place of their id.
fn is_left_by(before: State, leaver: Str, key: (Text, Text)) -> Bool {
  listing = before.listing_of(leaver) else return false
  (key.0 == listing and before.was_denied(leaver, key.1))
    or (key.1 == listing and before.past_denials.has((key.0, leaver)))
    or (key.1 == listing
      and (key.0 == listing or before.guardian_of(leaver) == key.0)
      and before.was_denied(leaver, leaver))
}

// `db` is the state before the change, which says whom the user looks after.
fn change_by(tx: saved_state.Tx, db: State, pair: Pair, before: Game?, after: Game?) -> Change {
  Change { by: part_in(db, pair, tx.user_id, is_host: tx.role >= Role.host.rank()), before, after }
}

// Saves a pair's game, or removes it if it's none. The notes on a dispute go when it ends, but a
// denial is kept.
pub fn State.set_game(edit self, pair: Pair, game: Game?) {
  if @games.get(pair)?.stage is some(:disputed(reporter, :not_played)) {
    @past_denials.put((pair.player(reporter), pair.player(reporter.other())), Denial {})
  }

  if game is some(saved) { @games.put(pair, saved) } else { @games.remove(pair) }
  if game?.stage is not some(:disputed(_, _)) {
    @notes.remove((pair.odd, pair.even))
    @notes.remove((pair.even, pair.odd))
  }
}

// Someone who has an account keeps their name.
pub fn State.remove_player(edit self, id: Str) {
  claim others_keep_warnings(old self, self, id)
  claim every key: (Text, Text) {
    if @past_denials.has(key) {
      (old self).past_denials.has(key)
        or ((old self).guardian_of(id) == key.0 and (old self).was_denied(id, key.1))
        or is_left_by(old self, id, key)
    }
  }

  if @listing_of(id) is some(listing) { @copy_denials(id, listing) }
  @leave_denials_with_guardian(id)
  if @players.get(id)?.has_phone == false { @names.remove(id) }
  @players.remove(id)
}

pub fn State.set_guardian(edit self, id: Str, guardian_id: Text?) {
  claim others_keep_warnings(old self, self, id)

  @leave_denials_with_guardian(id)
  _ = @players.update(id, player => { player.guardian_id = guardian_id })
}

fn State.leave_denials_with_guardian(edit self, id: Str) {
  guardian_id = @guardian_of(id) else return
  deniers = @deniers_of(id)
  spec was = @past_denials
  for done, denier in deniers {
    invariant every key: (Text, Text) {
      (@past_denials.row(key) is not none)
        == (was.row(key) is not none or (key.0 == guardian_id and deniers[..done].has(key.1)))
    }

    @past_denials.put((guardian_id, denier), Denial {})
  }
}

// Gives each of these players the denials of everyone who was removed with their name and house.
pub fn State.take_on_denials(edit self, ids: [Text]) {
  spec was = self
  for done, id in ids {
    invariant every key: (Text, Text) {
      if was.past_denials.has(key) { @past_denials.has(key) }
    }

    invariant every heir in ids[..done] {
      @listing_of(heir) is some(listing) and has_passed_on(was, self, listing, heir)
    }

    invariant every key: (Text, Text) {
      if @past_denials.has(key) { was.past_denials.has(key) or is_taken_on(was, self, key) }
    }

    listing = @listing_of(id) else panic("they're on the roster")
    if @players.has(listing) { panic("no player's id is a listing") }
    @copy_denials(listing, id)
  }
}

fn State.copy_denials(edit self, from: Str, to: Str) {
  spec was = @past_denials
  deniers = @past_deniers_of(from)
  for done, denier in deniers {
    invariant every key: (Text, Text) {
      (@past_denials.row(key) is not none)
        == (was.row(key) is not none or (key.0 == to and deniers[..done].has(key.1)))
    }

    @past_denials.put((to, denier), Denial {})
  }

  spec halfway = @past_denials
  reporters = @past_reporters_to(from)
  for done, reporter in reporters {
    invariant every key: (Text, Text) {
      (@past_denials.row(key) is not none)
        == (halfway.row(key) is not none or (key.1 == to and reporters[..done].has(key.0)))
    }

    @past_denials.put((reporter, to), Denial {})
  }
}

// Names an account that's new, or still only invited. A player's name has to be checked first.
pub fn State.name_newcomer(edit self, id: Str, name: UserName) {
  require not @players.has(id)

  @names.put(id, name)
}

// Whether `denier` has denied a report from the reporter's household, even one that's still open.
pub fn State.has_past_denial(self, reporter: Str, denier: Str) -> Bool {
  // This ties the claim about the hosts' desk to the rules above.
  claim result == @household_was_denied(reporter, denier)

  @household_of(@guardian_of(reporter) else reporter).any(id => @was_denied(id, denier))
}

spec fn State.household_was_denied(self, reporter: Text, denier: Text) -> Bool {
  head = @players.row(reporter)?.guardian_id else reporter
  any id: Text {
    @acts_for(head, id) and (@past_denials.row((id, denier)) is not none or @is_denying(id, denier))
  }
}

// The harm that the rules about denials are for: one player's leaving clears nobody else's warning.
spec fn others_keep_warnings(before: State, after: State, leaver: Text) -> Bool {
  every id: Text {
    every denier: Text {
      if id != leaver and before.household_was_denied(id, denier) {
        after.household_was_denied(id, denier)
      }
    }
  }
}

fn State.was_denied(self, reporter: Str, denier: Str) -> Bool {
  @past_denials.has((reporter, denier)) or @is_denying(reporter, denier)
}

fn State.deniers_of(self, id: Str) -> List<Text> {
  claim every other: Text { result.has(other) == @was_denied(id, other) }

  evens = @games.all_with_key(it => it.odd, id).keys().map(pair => copy pair.even)
  odds = @games.all_with_key(it => it.even, id).keys().map(pair => copy pair.odd)
  prove every other: Text {
    if @games.has(Pair { odd: id, even: other }) { evens.has(other) }
  }

  prove every other: Text {
    if @games.has(Pair { odd: other, even: id }) { odds.has(other) }
  }

  @past_deniers_of(id) + (evens + odds).filter(other => @is_denying(id, other))
}

fn State.past_deniers_of(self, reporter: Str) -> List<Text> {
  claim every other: Text { result.has(other) == @past_denials.has((reporter, other)) }

  @past_denials.all().under(reporter).keys().map(key => copy key.1)
}

fn State.past_reporters_to(self, denier: Str) -> List<Text> {
  claim every other: Text { result.has(other) == @past_denials.has((other, denier)) }

  @past_denials.all_with_key(it => it.denier, denier).keys().map(key => copy key.0)
}

// A player's house and name, as in "1 kit". It stands in for their id in `past_denials` once
// they've been removed. No real id has a space in it.
fn State.listing_of(self, id: Str) -> Text? {
  "{(try @players.get(id)).house} {name_key(try @names.get(id))}"
}

// Returns none for someone who isn't on the roster.
pub fn State.side_of(self, id: Str) -> Side? {
  @players.get(id).map(player => side_of(player.house))
}

pub fn State.guardian_of(self, id: Str) -> Text? { @players.get(id)?.guardian_id }

// Whether the user is this player, or looks after them.
pub fn State.acts_for(self, user_id: Str, id: Str) -> Bool {
  claim result == (id == user_id or @players.row(id)?.guardian_id == user_id)

  id == user_id or @guardian_of(id) == user_id
}

pub fn State.wards_of(self, id: Str) -> List<Text> {
  claim every other: Text {
    result.has(other) == (@players.row(other)?.guardian_id == id)
  }

  @players.all_with_key(it => it.guardian, id).keys()
}

// This user, and then their wards.
pub fn State.household_of(self, user_id: Str) -> List<Text> {
  claim every id: Text { result.has(id) == @acts_for(user_id, id) }

  [Text(user_id)] + @wards_of(user_id)
}

pub fn State.ward_count(self, id: Str) -> Size { @players.count_by(it => it.guardian, id) }

// This is true of anyone who has no guardian.
fn State.lives_with_guardian(self, id: Str) -> Bool {
  ward = @players.get(id) else return true
  guardian_id = ward.guardian_id else return true
  guardian = @players.get(guardian_id) else return false
  guardian.house == ward.house and guardian.has_phone and not ward.has_phone
}

// This counts challenges and unconfirmed games too.
pub fn State.game_count(self, id: Str) -> Size {
  @games.count_by(it => it.odd, id) + @games.count_by(it => it.even, id)
}

// If any player but `id` has this name at this house, returns it as it's spelled on the roster.
pub fn State.namesake(self, id: Str, name: Str, house: HouseNumber) -> UserName? {
  claim (result is none)
    == every other: Text { other == id or not @is_listed_as(other, name, house) }

  key = name_key(name)
  for (other, player) in @players.all().to_list() {
    if other == id or player.house != house { continue }
    if @names.get(other) is some(theirs) and name_key(theirs) == key { return theirs }
  }

  none
}

// Names are the same if they differ only in capitals, spaces at either end, or repeated spaces.
fn name_key(name: Str) -> Text { unicode.name_key(unicode.words(name).join(" ")) }

pub spec fn State.is_listed_as(self, id: Text, name: Str, house: HouseNumber) -> Bool {
  @players.row(id)?.house == house
    and @names.row(id) is some(saved)
    and name_key(saved) == name_key(name)
}

pub spec fn State.has_own_name(self, id: Text) -> Bool {
  player = @players.row(id) else return true
  name = @names.row(id) else return true
  every other: Text { other == id or not @is_listed_as(other, name, player.house) }
}

fn State.has_namesake(self, id: Str) -> Bool {
  @players.get(id) is some(player)
    and @names.get(id) is some(name)
    and @namesake(id, name, player.house) is not none
}

fn State.is_across_street(self, pair: Pair) -> Bool {
  @side_of(pair.odd) == :odd and @side_of(pair.even) == :even
}

fn is_disputed(game: Game?) -> Bool { game?.stage is some(:disputed(_, _)) }

fn State.are_in_dispute(self, first: Str, second: Str) -> Bool {
  is_disputed(@games.get(Pair { odd: first, even: second }))
    or is_disputed(@games.get(Pair { odd: second, even: first }))
}

// If this game stands denied, the ids of its reporter and of the player who denies it.
fn denial_in(pair: Pair, game: Game?) -> (Text, Text)? {
  match game?.stage {
    some(:disputed(:odd, :not_played)) => (pair.odd, pair.even)
    some(:disputed(:even, :not_played)) => (pair.even, pair.odd)
    else => none
  }
}

fn State.is_denying(self, reporter: Str, denier: Str) -> Bool {
  @games.get(Pair { odd: reporter, even: denier })?.stage == :disputed(:odd, :not_played)
    or @games.get(Pair { odd: denier, even: reporter })?.stage == :disputed(:even, :not_played)
}

pub spec fn State.is_valid(self) -> Bool {
  @games_cross_street() and @notes_have_disputes() and @households_are_whole()
}

spec fn State.households_are_whole(self) -> Bool {
  every id: Text {
    if @players.row(id) is some(ward) and ward.guardian_id is some(guardian_id) {
      @players.row(guardian_id) is some(guardian)
        and guardian.house == ward.house
        and guardian.has_phone
        and not ward.has_phone
    }
  }
}

spec fn State.notes_have_disputes(self) -> Bool {
  every key: (Text, Text) {
    if @notes.row(key) is not none { @are_in_dispute(key.0, key.1) }
  }
}

pub spec fn State.games_cross_street(self) -> Bool {
  every pair: Pair {
    if @games.row(pair) is not none {
      @players.row(pair.odd) is some(odd)
        and odd.house % 2 == 1
        and @players.row(pair.even) is some(even)
        and even.house % 2 == 0
    }
  }
}

pub proof fn new_state_is_valid() { claim State {}.is_valid() }

// Whether a call names no ward, or one of the user's.
pub spec fn State.may_play_as(self, user_id: Text, ward_id: Text?) -> Bool {
  id = ward_id else return true
  @players.row(id)?.guardian_id == user_id
}

pub spec fn State.are_opposite(self, first: Text, second: Text) -> Bool {
  @players.row(first) is some(one)
    and @players.row(second) is some(other)
    and one.house % 2 != other.house % 2
}

// The saved games that have this player on that side.
pub spec fn State.rows_of(self, id: Text, side: Side) -> [(Pair, Game)] {
  @games.entries().filter(((pair, _)) => pair.player(side) == id)
}

// The game between two people from opposite sides.
pub spec fn State.game_between(self, first: Text, second: Text) -> Game? {
  if @side_of(first) == :odd {
    @games.row(Pair { odd: first, even: second })
  } else {
    @games.row(Pair { odd: second, even: first })
  }
}

// Which of those two has the point, if either does.
pub spec fn State.winner_between(self, first: Text, second: Text) -> Text? {
  some(:won(side, _)) = @game_between(first, second)?.stage else return none
  if @side_of(first) == side { first } else { second }
}

// The points that two people have made between them, looking under both orders of their ids.
spec fn State.points_between(self, first: Text, second: Text) -> Int {
  points_from(@games.row(Pair { odd: first, even: second }))
    + points_from(@games.row(Pair { odd: second, even: first }))
}

spec fn points_from(game: Game?) -> Int {
  if game?.stage is some(:won(_, _)) { 1 } else { 0 }
}

pub proof fn two_neighbors_make_at_most_one_point(db: State, first: Text, second: Text) {
  require db.is_valid()
  claim db.points_between(first, second) <= 1
  claim if db.side_of(first) == db.side_of(second) { db.points_between(first, second) == 0 }
}

// The harm that the two rules about names and houses are for. A player is removed in one change,
// and in any later one, `heir` comes to be listed with that name and house.
pub proof fn coming_back_clears_no_denial(
  present: State,
  gone: State,
  later: State,
  back: State,
  id: Text,
  heir: Text,
  name: Text,
  house: HouseNumber,
) {
  require present.is_listed_as(id, name, house) and leaves_denials(present, gone, id)
  require every key: (Text, Text) {
    if gone.past_denials.has(key) { later.past_denials.has(key) }
  }

  require later.listing_of(heir) != back.listing_of(heir)
  require back.is_listed_as(heir, name, house) and takes_on_denials(later, back, heir)
  claim every other: Text {
    (if present.past_denials.has((id, other)) { back.past_denials.has((heir, other)) })
      and (if present.past_denials.has((other, id)) { back.past_denials.has((other, heir)) })
  }
}

pub proof fn nobody_plays_for_both_sides(db: State, user_id: Text, first: Text, second: Text) {
  require db.is_valid() and db.acts_for(user_id, first) and db.acts_for(user_id, second)
  claim db.players.row(first)?.house == db.players.row(second)?.house
  claim db.side_of(first) == db.side_of(second)
}
