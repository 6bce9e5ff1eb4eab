// The rules about denials.
part of state

fn denial_rules(before: State, after: State, edit tx: saved_state.Tx) {
  State { names, players, games, past_denials, .. } = after

  denials_last = games.all_changes(before.games, (pair, old_game, new_game) => {
    key = denial_in(pair, old_game) else return true
    denial_in(pair, new_game) == key or past_denials.has(key)
  }) and past_denials.all_changes(before.past_denials, (_, _, denial) => denial is not none)

  kept_denials = tx.keeps_rule("a denial is never forgotten", denials_last)
  proved require kept_denials

  denials_stay = players.all_changes(before.players, (id, old_player, new_player) => {
    guardian_id = old_player?.guardian_id else return true
    new_player?.guardian_id == guardian_id
      or before.deniers_of(id).all(denier => past_denials.has((guardian_id, denier)))
  })

  kept_denials_stay =
    tx.keeps_rule("a household keeps the denials of a ward who leaves", denials_stay)
  proved require kept_denials_stay

  denials_wait = players.all_changes(before.players, (id, _, new_player) => {
    new_player is not none or leaves_denials(before, after, id)
  })

  kept_denials_wait =
    tx.keeps_rule("a removed player's denials stay with their name and house", denials_wait)
  proved require kept_denials_wait

  denials_return = names.all_changes(
    before.names,
    (id, _, _) => takes_on_denials(before, after, id),
  ) and players.all_changes(before.players, (id, _, _) => takes_on_denials(before, after, id))
  kept_denials_return =
    tx.keeps_rule("whoever comes to have a name and house carries its denials", denials_return)
  proved require kept_denials_return

  real_denials = past_denials.all_changes(before.past_denials, (key, old_denial, _) => {
    old_denial is not none
      or before.household_of(key.0).any(id => before.was_denied(id, key.1))
      or is_taken_on(before, after, key)
      or before.players.all().keys().any(id => not players.has(id) and is_left_by(before, id, key))
  })

  kept_real_denials = tx.keeps_rule("nobody makes up a denial", real_denials)
  proved require kept_real_denials
}

// If this game stands denied, the ids of its reporter and of the player who denies it.
fn denial_in(pair: Pair, game: Game?) -> (Text, Text)? {
  match game?.stage {
    some(:disputed(:odd, :not_played)) => (pair.odd, pair.even)
    some(:disputed(:even, :not_played)) => (pair.even, pair.odd)
    else => none
  }
}

fn leaves_denials(before: State, after: State, id: Str) -> Bool {
  listing = before.listing_of(id) else return true
  has_passed_on(before, after, id, listing)
}

fn takes_on_denials(before: State, after: State, id: Str) -> Bool {
  listing = after.listing_of(id) else return true
  before.listing_of(id) == listing or has_passed_on(before, after, listing, id)
}

// Whether `to` now has each of the past denials that `from` had, at either end.
fn has_passed_on(before: State, after: State, from: Str, to: Str) -> Bool {
  before.past_deniers_of(from).all(denier => after.past_denials.has((to, denier)))
    and before.past_reporters_to(from).all(reporter => after.past_denials.has((reporter, to)))
}

// Whether this is a denial that was saved under the listing of one of its players, or of both.
fn is_taken_on(before: State, after: State, key: (Text, Text)) -> Bool {
  (reporter, denier) = (after.listing_of(key.0) else key.0, after.listing_of(key.1) else key.1)
  before.past_denials.has((reporter, key.1))
    or before.past_denials.has((key.0, denier))
    or before.past_denials.has((reporter, denier))
}

// Whether this is a denial of the leaver's, with their listing in place of their id.
fn is_left_by(before: State, leaver: Str, key: (Text, Text)) -> Bool {
  listing = before.listing_of(leaver) else return false
  (key.0 == listing and before.was_denied(leaver, key.1))
    or (key.1 == listing and before.past_denials.has((key.0, leaver)))
    or (key.1 == listing
      and (key.0 == listing or before.guardian_of(leaver) == key.0)
      and before.was_denied(leaver, leaver))
}

spec fn State.household_was_denied(self, reporter: Text, denier: Text) -> Bool {
  head = @players.row(reporter)?.guardian_id else reporter
  any id: Text {
    @acts_for(head, id) and (@past_denials.row((id, denier)) is not none or @is_denying(id, denier))
  }
}

// The harm that the rules about denials are for: one player's leaving clears nobody else's warning.
spec fn others_keep_warnings(before: State, after: State, leaver: Text) -> Bool {
  every id: Text {
    every denier: Text {
      if id != leaver and before.household_was_denied(id, denier) {
        after.household_was_denied(id, denier)
      }
    }
  }
}

// The harm that the two rules about names and houses are for. A player is removed in one change,
// and in any later one, `heir` comes to be listed with that name and house.
pub proof fn coming_back_clears_no_denial(
  present: State,
  gone: State,
  later: State,
  back: State,
  id: Text,
  heir: Text,
  name: Text,
  house: HouseNumber,
) {
  require present.is_listed_as(id, name, house) and leaves_denials(present, gone, id)
  require every key: (Text, Text) {
    if gone.past_denials.has(key) { later.past_denials.has(key) }
  }

  require later.listing_of(heir) != back.listing_of(heir)
  require back.is_listed_as(heir, name, house) and takes_on_denials(later, back, heir)
  claim every other: Text {
    (if present.past_denials.has((id, other)) { back.past_denials.has((heir, other)) })
      and (if present.past_denials.has((other, id)) { back.past_denials.has((other, heir)) })
  }
}
