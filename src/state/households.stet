// A player with an account can look after others, as their guardian. They're that player's wards.
part of state

pub fn State.guardian_of(self, id: Str) -> Text? { @players.get(id)?.guardian_id }

// Whether the user is this player, or looks after them.
pub fn State.acts_for(self, user_id: Str, id: Str) -> Bool {
  claim result == (id == user_id or @players.row(id)?.guardian_id == user_id)

  id == user_id or @guardian_of(id) == user_id
}

pub fn State.wards_of(self, id: Str) -> List<Text> {
  claim every other: Text {
    result.has(other) == (@players.row(other)?.guardian_id == id)
  }

  @players.all_with_key(it => it.guardian, id).keys()
}

// This user, and then their wards.
pub fn State.household_of(self, user_id: Str) -> List<Text> {
  claim every id: Text { result.has(id) == @acts_for(user_id, id) }

  [Text(user_id)] + @wards_of(user_id)
}

pub fn State.ward_count(self, id: Str) -> Size { @players.count_by(it => it.guardian, id) }

pub fn State.set_guardian(edit self, id: Str, guardian_id: Text?) {
  claim others_keep_warnings(old self, self, id)

  @leave_denials_with_guardian(id)
  _ = @players.update(id, player => { player.guardian_id = guardian_id })
}
