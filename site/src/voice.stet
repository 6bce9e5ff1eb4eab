// How a screen speaks of the player that it's for: as "you", or by name if that's the user's ward.
import ../../src/players { Named }

pub data Voice {
  ward_id: Text?,
  subject: Text,
  object: Text,
  speaker: Text,  // on a button, which they're the one to press
  subject_has: Text,
  whose: Text,
  whose_capitalized: Text,
}

pub fn Voice.new(ward: Named?) -> Voice {
  match ward {
    none => Voice {
      ward_id: none,
      subject: "You",
      object: "you",
      speaker: "I",
      subject_has: "You've",
      whose: "your",
      whose_capitalized: "Your",
    }
    some(Named { id, name }) => Voice {
      ward_id: id,
      subject: name,
      object: name,
      speaker: name,
      subject_has: "{name} has",
      whose: "{name}'s",
      whose_capitalized: "{name}'s",
    }
  }
}

// For wording that differs by more than those words.
pub fn Voice.either(self, own: Str, wards: Str) -> Text {
  if @ward_id is none { own } else { wards }
}
