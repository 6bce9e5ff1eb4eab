// The other rules.
part of state

// Whether this is the user, one of their wards, or a newcomer whom they're adding as one.
fn is_own_entry(before: State, after: State, user_id: Str, id: Str) -> Bool {
  is_new = not before.names.has(id) and not before.players.has(id)
  before.acts_for(user_id, id) or (is_new and after.guardian_of(id) == user_id)
}

fn State.has_namesake(self, id: Str) -> Bool {
  @players.get(id) is some(player)
    and @names.get(id) is some(name)
    and @namesake(id, name, player.house) is not none
}

// This is true of anyone who has no guardian.
fn State.lives_with_guardian(self, id: Str) -> Bool {
  ward = @players.get(id) else return true
  guardian_id = ward.guardian_id else return true
  guardian = @players.get(guardian_id) else return false
  guardian.house == ward.house and guardian.has_phone and not ward.has_phone
}

// `db` is the state before the change, which says whom the user looks after.
fn change_by(tx: saved_state.Tx, db: State, pair: Pair, before: Game?, after: Game?) -> Change {
  Change { by: part_in(db, pair, tx.user_id, is_host: tx.role >= Role.host.rank()), before, after }
}

fn State.is_across_street(self, pair: Pair) -> Bool {
  @side_of(pair.odd) == :odd and @side_of(pair.even) == :even
}

fn is_disputed(game: Game?) -> Bool { game?.stage is some(:disputed(_, _)) }

fn State.are_in_dispute(self, first: Str, second: Str) -> Bool {
  is_disputed(@games.get(Pair { odd: first, even: second }))
    or is_disputed(@games.get(Pair { odd: second, even: first }))
}
