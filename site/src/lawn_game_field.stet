// A form's `lawn_game`. The usual games take one tap, and any other can be typed.
import ./layout { Field }

const usual_games: List<Text> = [
  "Cornhole", "Bocce", "Ladder toss", "Ring toss", "Horseshoes", "Croquet", "Kubb", "Giant Jenga",
]

pub view LawnGameField() {
  var chosen = ""

  <Field
    label="Which game?"
    name="lawn_game"
    placeholder="Tap one below, or type your own"
    autocomplete="off"
    value={edit @chosen}
  />
  <div class="chips" role="group" aria-label="Usual games">
    for name in usual_games {
      <button type="button" class="small" aria-pressed={@chosen == name} on.click={@chosen = name}>
        {name}
      </button>
    }
  </div>
}
