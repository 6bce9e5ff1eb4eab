// Who has answered whose report with "We haven't played". A denial is *open* while its game stands
// denied, and that game is then the record of it. Afterward it's a *past* denial, which is never
// removed, and is copied so that nobody can shake it off:
// - A ward who leaves a household leaves the denials against them with their guardian.
// - A player who is removed leaves theirs, at both ends, with their listing.
// - Whoever comes to have a listing takes on its denials.
//
// A function that takes a Str means a player's id, and one that takes a Bearer means either that or
// a listing.
part of state

// ## Looking them up

// Whether `denier` has denied a report from anyone in the reporter's household, now or in the past.
pub fn State.household_was_denied(self, reporter: Str, denier: Str) -> Bool {
  // This ties the claim about the hosts' desk to those in denial_rules.stet.
  claim result == @any_member_was_denied(reporter, denier)

  bearer = Bearer(denier)
  @household_of(@guardian_of(reporter) else reporter).any(id => @player_was_denied(id, bearer))
}

fn State.player_was_denied(self, reporter: Str, denier: Bearer) -> Bool {
  @past_denials.has((Bearer(reporter), denier)) or @has_open_denial(reporter, Str(denier))
}

fn State.has_open_denial(self, reporter: Str, denier: Str) -> Bool {
  @games.get(Pair { odd: reporter, even: denier })?.stage == :disputed(:odd, :not_played)
    or @games.get(Pair { odd: denier, even: reporter })?.stage == :disputed(:even, :not_played)
}

// Everyone who has denied a report of this player's, now or in the past.
fn State.deniers_of(self, id: Str) -> List<Bearer> {
  claim every other: Bearer { result.has(other) == @player_was_denied(id, other) }

  evens = @games.all_with_key(it => it.odd, id).keys().map(pair => Bearer(pair.even))
  odds = @games.all_with_key(it => it.even, id).keys().map(pair => Bearer(pair.odd))
  prove every other: Bearer {
    if @games.has(Pair { odd: id, even: Text(other) }) { evens.has(other) }
  }

  prove every other: Bearer {
    if @games.has(Pair { odd: Text(other), even: id }) { odds.has(other) }
  }

  @past_deniers_of(Bearer(id)) + (evens + odds).filter(other => @has_open_denial(id, Str(other)))
}

fn State.past_deniers_of(self, reporter: Bearer) -> List<Bearer> {
  claim every other: Bearer { result.has(other) == @past_denials.has((reporter, other)) }

  @past_denials.all().under(reporter).keys().map(key => copy key.1)
}

fn State.past_reporters_to(self, denier: Bearer) -> List<Bearer> {
  claim every other: Bearer { result.has(other) == @past_denials.has((other, denier)) }

  @past_denials.all_with_key(it => it.denier, denier).keys().map(key => copy key.0)
}

// Returns none for someone who isn't on the roster.
fn State.listing_of(self, id: Str) -> Bearer? {
  Bearer("{(try @players.get(id)).house} {name_key(try @names.get(id))}")
}

// ## Keeping them, and passing them on

// If this game stands denied, saves that as a past denial.
fn State.keep_open_denial(edit self, pair: Pair) {
  some(:disputed(reporter, :not_played)) = @games.get(pair)?.stage else return
  key = (Bearer(pair.player(reporter)), Bearer(pair.player(reporter.other())))
  @past_denials.put(key, Denial {})
}

fn State.leave_denials_with_guardian(edit self, id: Str) {
  guardian = Bearer(@guardian_of(id) else return)
  deniers = @deniers_of(id)
  spec was = @past_denials
  for done, denier in deniers {
    invariant every key: DenialKey {
      (@past_denials.row(key) is not none)
        == (was.row(key) is not none or (key.0 == guardian and deniers[..done].has(key.1)))
    }

    @past_denials.put((guardian, denier), Denial {})
  }
}

fn State.leave_denials_with_listing(edit self, id: Str) {
  if @listing_of(id) is some(listing) { @copy_denials(Bearer(id), listing) }
}

// Gives each of these players the denials of everyone who was removed with their name and house.
pub fn State.take_on_denials(edit self, ids: [Text]) {
  // The loop's invariants repeat these, since a caller's proof can only use a claim.
  claim every key: DenialKey {
    if (old self).past_denials.has(key) { @past_denials.has(key) }
  }

  claim every key: DenialKey {
    if @past_denials.has(key) {
      (old self).past_denials.has(key) or comes_from_listing(old self, self, key)
    }
  }

  claim every heir in ids {
    @listing_of(heir) is some(listing) and has_passed_on(old self, self, listing, Bearer(heir))
  }

  spec was = self
  for done, id in ids {
    invariant every key: DenialKey {
      if was.past_denials.has(key) { @past_denials.has(key) }
    }

    invariant every heir in ids[..done] {
      @listing_of(heir) is some(listing) and has_passed_on(was, self, listing, Bearer(heir))
    }

    invariant every key: DenialKey {
      if @past_denials.has(key) {
        was.past_denials.has(key) or comes_from_listing(was, self, key)
      }
    }

    listing = @listing_of(id) else panic("they're on the roster")
    if @players.has(Str(listing)) { panic("no player's id is a listing") }
    @copy_denials(listing, Bearer(id))
    prove every other: Bearer {
      if was.past_denials.has((listing, other)) { @past_denials.has((Bearer(id), other)) }
    }

    prove every other: Bearer {
      if was.past_denials.has((other, listing)) { @past_denials.has((other, Bearer(id))) }
    }
  }
}

// Gives `to` each past denial that `from` has, at the same end.
fn State.copy_denials(edit self, from: Bearer, to: Bearer) {
  spec had = old @past_denials
  claim every key: DenialKey {
    @past_denials.has(key)
      == (had.has(key)
        or (key.0 == to and had.has((from, key.1)))
        or (key.1 == to and had.has((key.0, from)))
        or (key == (to, to) and had.has((from, from))))
  }

  spec was = @past_denials
  deniers = @past_deniers_of(from)
  for done, denier in deniers {
    invariant every key: DenialKey {
      (@past_denials.row(key) is not none)
        == (was.row(key) is not none or (key.0 == to and deniers[..done].has(key.1)))
    }

    @past_denials.put((to, denier), Denial {})
  }

  spec halfway = @past_denials
  reporters = @past_reporters_to(from)
  for done, reporter in reporters {
    invariant every key: DenialKey {
      (@past_denials.row(key) is not none)
        == (halfway.row(key) is not none or (key.1 == to and reporters[..done].has(key.0)))
    }

    @past_denials.put((reporter, to), Denial {})
  }
}
