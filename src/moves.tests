import ../share/game { Stage }

const noon = Moment.epoch()

fn cornhole(stage: Stage) -> Game { Game { lawn_game: "Cornhole", stage, changed_at: noon } }

test "a win waits for the loser, and a loss scores at once, with or without a challenge" {
  current: Game? = each(none, some(cornhole(:challenged(:odd))), some(cornhole(:challenged(:even))))
  expect report(current, :odd, "Bocce", :won, noon).stage == :reported(:odd)
  expect report(current, :odd, "Bocce", :lost, noon).stage == :won(:even, :loser)
  expect report(current, :odd, "Bocce", :lost, noon).lawn_game == "Bocce"
}

test "two reports that agree make one result, for the game that was reported first" {
  expect report(cornhole(:reported(:odd)), :even, "Bags", :lost, noon)
    == cornhole(:won(:odd, :loser))
}

test "two claims of a win make a dispute, and the point goes to its winner's game" {
  disputed = report(cornhole(:reported(:odd)), :even, "Bocce", :won, noon)
  expect disputed == cornhole(:disputed(:odd, :also_won("Bocce")))
  expect answer(disputed, :even, :concede, noon)
    == Game { ..cornhole(:won(:odd, :loser)), losers_lawn_game: "Bocce" }
  expect answer(disputed, :odd, :concede, noon)
    == Game { ..cornhole(:won(:even, :loser)), lawn_game: "Bocce", losers_lawn_game: "Cornhole" }
}

test "a second game is refused, whoever won it" {
  outcome = each(Outcome.won, Outcome.lost)
  (stage, refusal) = each(
    (Stage.reported(:odd), Refusal.already_reported),
    (Stage.disputed(:even, :not_played), Refusal.in_dispute),
    (Stage.won(:even, :loser), Refusal.already_scored),
  )
  expect report(cornhole(stage), :odd, "Bocce", outcome, noon) fails e and e == refusal
  expect challenge(cornhole(stage), :odd, "Bocce", noon) fails e and e == refusal
}

test "each player has just the answers that fit where the game stands" {
  expect choices(:challenged(:odd)) == ("withdraw", "withdraw")
  expect choices(:reported(:odd)) == ("withdraw", "concede contest deny")
  expect choices(:disputed(:odd, :not_played)) == ("withdraw", "concede contest")
  expect choices(:disputed(:odd, :also_won("Bocce"))) == ("concede", "concede")
  expect choices(:won(:odd, :loser)) == ("", "")
}

// The odd player's answers, and then the even one's.
fn choices(stage: Stage) -> (Text, Text) {
  [odd, even] = Side.all.map(
    side => open_answers(cornhole(stage), side).map(it => it.name).join(" ")
  ) else panic("there are two sides")
  (odd, even)
}

test "an answer is taken exactly when it's offered" (game: Game, side: Side, choice: Answer) {
  expect open_answers(game, side).has(choice) != (answer(game, side, choice, noon) fails _)
}
