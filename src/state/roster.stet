// Who is on the roster, and under what name.
part of state

// Returns none for someone who isn't on the roster.
pub fn State.side_of(self, id: Str) -> Side? {
  @players.get(id).map(player => side_of(player.house))
}

// Names an account that's new, or still only invited. players.stet saves a player's name.
pub fn State.name_newcomer(edit self, id: Str, name: UserName) {
  require not @players.has(id)

  @names.put(id, name)
}

// Someone who has an account keeps their name.
pub fn State.remove_player(edit self, id: Str) {
  claim if (old self).games_cross_street() and @game_count(id) == 0 { @games_cross_street() }
  claim others_keep_warnings(old self, self, id)
  claim listing_has_leavers_denials(old self, self, id)
  claim every key: DenialKey {
    if @past_denials.has(key) {
      (old self).past_denials.has(key)
        or ((old self).guardian_of(id) == Str(key.0) and (old self).player_was_denied(id, key.1))
        or comes_from_leaver(old self, id, key)
    }
  }

  // That follows, but the proof of the rule needs it in the rule's own words.
  claim every key: DenialKey {
    if @past_denials.has(key) {
      (old self).past_denials.has(key) or has_source(old self, self, key)
    }
  }

  @leave_denials_with_listing(id)
  @leave_denials_with_guardian(id)
  if @players.get(id)?.has_account == false { @names.remove(id) }
  @players.remove(id)
}

// If any player but `id` has this name at this house, returns it as it's spelled on the roster.
pub fn State.namesake(self, id: Str, name: Str, house: HouseNumber) -> UserName? {
  claim (result is none)
    == every other: Text { other == id or not @is_listed_as(other, name, house) }

  key = name_key(name)
  for (other, player) in @players.all().to_list() {
    if other == id or player.house != house { continue }
    if @names.get(other) is some(theirs) and name_key(theirs) == key { return theirs }
  }

  none
}

// Names are the same if they differ only in capitals, spaces at either end, or repeated spaces.
fn name_key(name: Str) -> Text { unicode.name_key(unicode.words(name).join(" ")) }
