// The denials: who has answered whose report with "We haven't played".
part of state

// Whether `denier` has denied a report from the reporter's household, even one that's still open.
pub fn State.has_past_denial(self, reporter: Str, denier: Str) -> Bool {
  // This ties the claim about the hosts' desk to the rules above.
  claim result == @household_was_denied(reporter, denier)

  @household_of(@guardian_of(reporter) else reporter).any(id => @was_denied(id, denier))
}

fn State.was_denied(self, reporter: Str, denier: Str) -> Bool {
  @past_denials.has((reporter, denier)) or @is_denying(reporter, denier)
}

fn State.is_denying(self, reporter: Str, denier: Str) -> Bool {
  @games.get(Pair { odd: reporter, even: denier })?.stage == :disputed(:odd, :not_played)
    or @games.get(Pair { odd: denier, even: reporter })?.stage == :disputed(:even, :not_played)
}

fn State.deniers_of(self, id: Str) -> List<Text> {
  claim every other: Text { result.has(other) == @was_denied(id, other) }

  evens = @games.all_with_key(it => it.odd, id).keys().map(pair => copy pair.even)
  odds = @games.all_with_key(it => it.even, id).keys().map(pair => copy pair.odd)
  prove every other: Text {
    if @games.has(Pair { odd: id, even: other }) { evens.has(other) }
  }

  prove every other: Text {
    if @games.has(Pair { odd: other, even: id }) { odds.has(other) }
  }

  @past_deniers_of(id) + (evens + odds).filter(other => @is_denying(id, other))
}

fn State.past_deniers_of(self, reporter: Str) -> List<Text> {
  claim every other: Text { result.has(other) == @past_denials.has((reporter, other)) }

  @past_denials.all().under(reporter).keys().map(key => copy key.1)
}

fn State.past_reporters_to(self, denier: Str) -> List<Text> {
  claim every other: Text { result.has(other) == @past_denials.has((other, denier)) }

  @past_denials.all_with_key(it => it.denier, denier).keys().map(key => copy key.0)
}

// A player's house and name, as in "1 kit". It stands in for their id in `past_denials` once
// they've been removed. No real id has a space in it.
fn State.listing_of(self, id: Str) -> Text? {
  "{(try @players.get(id)).house} {name_key(try @names.get(id))}"
}

fn State.leave_denials_with_guardian(edit self, id: Str) {
  guardian_id = @guardian_of(id) else return
  deniers = @deniers_of(id)
  spec was = @past_denials
  for done, denier in deniers {
    invariant every key: (Text, Text) {
      (@past_denials.row(key) is not none)
        == (was.row(key) is not none or (key.0 == guardian_id and deniers[..done].has(key.1)))
    }

    @past_denials.put((guardian_id, denier), Denial {})
  }
}

// Gives each of these players the denials of everyone who was removed with their name and house.
pub fn State.take_on_denials(edit self, ids: [Text]) {
  spec was = self
  for done, id in ids {
    invariant every key: (Text, Text) {
      if was.past_denials.has(key) { @past_denials.has(key) }
    }

    invariant every heir in ids[..done] {
      @listing_of(heir) is some(listing) and has_passed_on(was, self, listing, heir)
    }

    invariant every key: (Text, Text) {
      if @past_denials.has(key) { was.past_denials.has(key) or is_taken_on(was, self, key) }
    }

    listing = @listing_of(id) else panic("they're on the roster")
    if @players.has(listing) { panic("no player's id is a listing") }
    @copy_denials(listing, id)
  }
}

fn State.copy_denials(edit self, from: Str, to: Str) {
  spec was = @past_denials
  deniers = @past_deniers_of(from)
  for done, denier in deniers {
    invariant every key: (Text, Text) {
      (@past_denials.row(key) is not none)
        == (was.row(key) is not none or (key.0 == to and deniers[..done].has(key.1)))
    }

    @past_denials.put((to, denier), Denial {})
  }

  spec halfway = @past_denials
  reporters = @past_reporters_to(from)
  for done, reporter in reporters {
    invariant every key: (Text, Text) {
      (@past_denials.row(key) is not none)
        == (halfway.row(key) is not none or (key.1 == to and reporters[..done].has(key.0)))
    }

    @past_denials.put((reporter, to), Denial {})
  }
}
