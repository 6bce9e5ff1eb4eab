// The rules that check denials.stet. One says that no denial is lost, three that each of its copies
// is made, and the last that nothing else is saved.
part of state

fn denial_rules(before: State, after: State, edit tx: saved_state.Tx) {
  State { names, players, games, past_denials, .. } = after

  none_forgotten = games.all_changes(before.games, (pair, old_game, new_game) => {
    key = open_denial_in(pair, old_game) else return true
    open_denial_in(pair, new_game) == key or past_denials.has(key)
  }) and past_denials.all_changes(before.past_denials, (_, _, denial) => denial is not none)

  kept_none_forgotten = tx.keeps_rule("a denial is never forgotten", none_forgotten)
  proved require kept_none_forgotten

  ward_to_guardian = players.all_changes(before.players, (id, old_player, new_player) => {
    guardian_id = old_player?.guardian_id else return true
    new_player?.guardian_id == guardian_id
      or before.deniers_of(id).all(denier => past_denials.has((Bearer(guardian_id), denier)))
  })

  kept_ward_to_guardian =
    tx.keeps_rule("a household keeps the denials of a ward who leaves", ward_to_guardian)
  proved require kept_ward_to_guardian

  leaver_to_listing = players.all_changes(before.players, (id, _, new_player) => {
    new_player is not none or listing_has_leavers_denials(before, after, id)
  })

  kept_leaver_to_listing =
    tx.keeps_rule("a removed player's denials stay with their name and house", leaver_to_listing)
  proved require kept_leaver_to_listing

  listing_to_heir = names.all_changes(
    before.names,
    (id, _, _) => heir_has_listings_denials(before, after, id),
  )
    and players.all_changes(
      before.players,
      (id, _, _) => heir_has_listings_denials(before, after, id),
    )

  kept_listing_to_heir =
    tx.keeps_rule("whoever comes to have a name and house carries its denials", listing_to_heir)
  proved require kept_listing_to_heir

  none_made_up = past_denials.all_changes(before.past_denials, (key, old_denial, _) => {
    old_denial is not none or has_source(before, after, key)
  })

  kept_none_made_up = tx.keeps_rule("nobody makes up a denial", none_made_up)
  proved require kept_none_made_up
}

// ## What has to be saved

fn open_denial_in(pair: Pair, game: Game?) -> DenialKey? {
  match game?.stage {
    some(:disputed(:odd, :not_played)) => (Bearer(pair.odd), Bearer(pair.even))
    some(:disputed(:even, :not_played)) => (Bearer(pair.even), Bearer(pair.odd))
    else => none
  }
}

fn listing_has_leavers_denials(before: State, after: State, leaver: Str) -> Bool {
  listing = before.listing_of(leaver) else return true
  has_passed_on(before, after, Bearer(leaver), listing)
}

// This is true of anyone whose name and house haven't changed.
fn heir_has_listings_denials(before: State, after: State, heir: Str) -> Bool {
  listing = after.listing_of(heir) else return true
  before.listing_of(heir) == listing or has_passed_on(before, after, listing, Bearer(heir))
}

// Whether `to` now has each of the past denials that `from` had, at either end.
fn has_passed_on(before: State, after: State, from: Bearer, to: Bearer) -> Bool {
  before.past_deniers_of(from).all(denier => after.past_denials.has((to, denier)))
    and before.past_reporters_to(from).all(reporter => after.past_denials.has((reporter, to)))
}

// ## Where a new past denial may come from

fn has_source(before: State, after: State, key: DenialKey) -> Bool {
  comes_from_household(before, key)
    or comes_from_listing(before, after, key)
    or before.players.all()
      .keys()
      .any(id => not after.players.has(id) and comes_from_leaver(before, id, key))
}

// Whether its reporter, or one of their wards, had been denied by its denier.
fn comes_from_household(before: State, key: DenialKey) -> Bool {
  before.household_of(Str(key.0)).any(id => before.player_was_denied(id, key.1))
}

// Whether it had been saved under the listing of one of its players, or of both.
fn comes_from_listing(before: State, after: State, key: DenialKey) -> Bool {
  (reporter, denier) = key
  reporters_listing = after.listing_of(Str(reporter)) else reporter
  deniers_listing = after.listing_of(Str(denier)) else denier
  before.past_denials.has((reporters_listing, denier))
    or before.past_denials.has((reporter, deniers_listing))
    or before.past_denials.has((reporters_listing, deniers_listing))
}

// Whether it's a denial of the leaver's, with their listing in place of their id.
fn comes_from_leaver(before: State, leaver: Str, key: DenialKey) -> Bool {
  (reporter, denier) = key
  listing = before.listing_of(leaver) else return false
  if reporter == listing and before.player_was_denied(leaver, denier) { return true }
  if denier != listing { return false }
  if before.past_denials.has((reporter, Bearer(leaver))) { return true }

  // Nobody denies their own report, but a player who takes the reporter's listing, and later the
  // denier's, carries both ends of one denial. Both are then copied when they leave: the denier's
  // to their listing, and the reporter's to that too, and to their guardian.
  has_both_ends = before.player_was_denied(leaver, Bearer(leaver))
  has_both_ends and (reporter == listing or before.guardian_of(leaver) == Str(reporter))
}

// ## The harm that these rules are for

// What `household_was_denied` has to come to.
spec fn State.any_member_was_denied(self, reporter: Text, denier: Text) -> Bool {
  head = @players.row(reporter)?.guardian_id else reporter
  any id: Text {
    @acts_for(head, id)
      and (@past_denials.row((Bearer(id), Bearer(denier))) is not none
        or @has_open_denial(id, denier))
  }
}

// One player's leaving clears nobody else's warning.
spec fn others_keep_warnings(before: State, after: State, leaver: Text) -> Bool {
  every id: Text {
    every denier: Text {
      if id != leaver and before.any_member_was_denied(id, denier) {
        after.any_member_was_denied(id, denier)
      }
    }
  }
}

// A player is removed in one change, and in any later one, `heir` comes to be listed with that name
// and house.
pub proof fn coming_back_clears_no_denial(
  present: State,
  gone: State,
  later: State,
  back: State,
  id: Text,
  heir: Text,
  name: Text,
  house: HouseNumber,
) {
  require present.is_listed_as(id, name, house) and listing_has_leavers_denials(present, gone, id)
  require every key: DenialKey {
    if gone.past_denials.has(key) { later.past_denials.has(key) }
  }

  require later.listing_of(heir) != back.listing_of(heir)
  require back.is_listed_as(heir, name, house) and heir_has_listings_denials(later, back, heir)
  claim every other: Bearer {
    (if present.past_denials.has((Bearer(id), other)) {
      back.past_denials.has((Bearer(heir), other))
    })
      and (if present.past_denials.has((other, Bearer(id))) {
        back.past_denials.has((other, Bearer(heir)))
      })
  }
}
