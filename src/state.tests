// These tests break each rule on purpose. The mutations never do, so nothing else would notice if a
// rule were weakened or removed.
import ../share/game { LawnGame, Stage }

// Ann and Cy live on the odd side, and Bo and Di on the even one.
fn sample_street() -> State {
  var sample = State {}
  sample.players.insert("ann", Player { house: 1 })
  sample.players.insert("bo", Player { house: 2 })
  sample.players.insert("cy", Player { house: 3 })
  sample.players.insert("di", Player { house: 4 })
  sample
}

fn is_allowed(before: State, user_id: Str, role: Role, make_edit: fn(edit State)) -> Bool {
  var after = copy before, tx = saved_state.fake_tx(user_id, Moment.epoch(), role.rank())
  make_edit(edit after)
  saved_state.run_rules(before, after, edit tx)
  tx.broken_rule is none
}

test "only you and the hosts can change your details" {
  (user_id, role, may) =
    each(("ann", Role.resident, true), ("bo", Role.resident, false), ("bo", Role.host, true))
  before = sample_street()
  expect is_allowed(before, user_id, role, db => db.names.put("ann", "Annie")) == may
  expect is_allowed(before, user_id, role, db => db.players.put("ann", Player { house: 5 })) == may
  expect is_allowed(before, user_id, role, db => db.players.remove("ann")) == may

  var named = sample_street()
  named.names.put("ann", "Ann")
  expect is_allowed(named, user_id, role, db => db.names.remove("ann")) == may
}

fn list_as(edit db: State, id: Str, name: UserName, house: HouseNumber) {
  db.names.put(id, name)
  db.players.put(id, Player { house })
}

test "no change gives two players one name at one house" {
  (name, house, may) = each<(UserName, HouseNumber, Bool)>(
    ("José Lee", 12, false),
    (" josé  LEE ", 12, false),
    ("JOSE\u{301}\u{a0}Lee\t", 12, false),
    ("José Lee", 14, true),
    ("José Lee Jr", 12, true),
    ("JoséLee", 12, true),
    ("Jose Lee", 12, true),
  )
  var before = State {}
  list_as(edit before, "first", "José Lee", 12)
  list_as(edit before, "mover", name, 20)
  list_as(edit before, "housemate", "Kim", house)
  expect is_allowed(before, "host", :host, db => list_as(edit db, "new", name, house)) == may
  expect is_allowed(before, "host", :host, db => db.players.put("mover", Player { house })) == may
  expect is_allowed(before, "host", :host, db => db.names.put("housemate", name)) == may
  expect is_allowed(before, "host", :host, db => db.names.put("not playing", name))
  expect is_allowed(before, "host", :host, db => list_as(edit db, "first", name, 12))
}

const ann_and_bo = Pair { odd: "ann", even: "bo" }

fn game_at(stage: Stage, lawn_game: LawnGame = "Cornhole") -> Game {
  Game { lawn_game, stage, changed_at: Moment.epoch() }
}

fn street_with(game: Game?) -> State {
  var sample = sample_street()
  sample.set_game(ann_and_bo, game)
  sample
}

// Lists who may make this change to the game between Ann and Bo. The two of them are tried as hosts
// too, which must make no difference.
fn who_may(before: Game?, after: Game?) -> Text {
  sample = street_with(before)
  var allowed = List<Text>()
  for id in ["ann", "bo"] {
    may = is_allowed(sample, id, :resident, db => db.set_game(ann_and_bo, after))
    expect is_allowed(sample, id, :host, db => db.set_game(ann_and_bo, after)) == may
    if may { allowed.push(id) }
  }

  for role in [Role.resident, Role.host] {
    if is_allowed(sample, "cy", role, db => db.set_game(ann_and_bo, after)) {
      allowed.push(role.name)
    }
  }

  allowed.join(" ")
}

test "only its players and the hosts can touch a game" {
  expect who_may(game_at(:challenged(:odd)), none) == "ann bo host"
}

test "only the loser or a host confirms a win" {
  before: Game? =
    each(none, some(game_at(:reported(:odd))), some(game_at(:disputed(:odd, :not_played))))
  expect who_may(before, game_at(:won(:odd, :loser))) == "bo"
  expect who_may(before, game_at(:won(:odd, :host))) == "host"
}

test "only a host can change a confirmed result" {
  confirmed = game_at(:won(:odd, :loser))
  expect who_may(confirmed, none) == "host"
  expect who_may(confirmed, game_at(:won(:even, :host))) == "host"
  expect who_may(confirmed, game_at(:won(:even, :loser))) == ""
}

test "nobody reports or disputes in another's name" {
  expect who_may(none, game_at(:challenged(:even))) == "bo"
  expect who_may(none, game_at(:reported(:odd))) == "ann"
  expect who_may(game_at(:reported(:odd)), game_at(:disputed(:odd, :not_played))) == "bo"
  expect who_may(none, game_at(:disputed(:odd, :not_played))) == ""
}

test "only the first game counts" {
  reported = game_at(:reported(:odd))
  expect who_may(reported, none) == "ann host"
  expect who_may(reported, game_at(:reported(:even))) == ""
  expect who_may(reported, game_at(:challenged(:even))) == ""
  expect who_may(reported, game_at(:won(:even, :loser), lawn_game: "Bocce")) == ""
  expect who_may(reported, game_at(:disputed(:odd, :not_played), lawn_game: "Bocce")) == ""

  contested = game_at(:disputed(:odd, :also_won("Bocce")))
  expect who_may(contested, none) == "host"
  expect who_may(contested, game_at(:disputed(:even, :not_played))) == ""
}

test "when both claim the win, neither can swap their claim for another game" {
  contested = game_at(:disputed(:odd, :also_won("Bocce")))
  expect who_may(contested, game_at(:disputed(:odd, :also_won("Darts")))) == ""
  expect who_may(contested, game_at(:disputed(:even, :also_won("Darts")))) == ""
}

const lawn_games: List<LawnGame> = ["Cornhole", "Bocce", "Darts"]

fn result_of(stage: Stage, winners: LawnGame, losers: LawnGame) -> Game {
  Game { ..game_at(stage, lawn_game: winners), losers_lawn_game: losers }
}

// Every stage of each of those lawn games, and no game at all.
fn all_games() -> List<Game?> {
  var stages = List<Stage>()
  for side in Side.all {
    stages.extend([:challenged(side), :reported(side), :disputed(side, :not_played)])
    stages.extend([:won(side, :loser), :won(side, :host)])
    for theirs in lawn_games { stages.push(:disputed(side, :also_won(theirs))) }
  }

  var games: List<Game?> = [none]
  for stage in stages {
    for lawn_game in lawn_games {
      games.push(game_at(stage, lawn_game: lawn_game))
      for losers in lawn_games {
        if stage is :won(_, _) and losers != lawn_game {
          games.push(result_of(stage, lawn_game, losers))
        }
      }
    }
  }

  games
}

// Fails unless `allowed` lists each thing that this game of cornhole may become, with who may make
// it so. `stage` is none if they have no game.
fn expect_only(stage: Stage?, allowed: [(Game?, Text)]) {
  before = stage.map(it => game_at(it))
  for after in all_games() {
    if after == before { continue }
    expected = allowed.first_where(it => it.0 == after)?.1 else ""
    expect (copy after, who_may(before, after)) == (copy after, Text(expected))
  }
}

test "until a game is reported, the rules allow these changes and no others" {
  var allowed: List<(Game?, Text)> = [(none, "ann bo host")]
  for side in Side.all {
    (player, opponent) = (ann_and_bo.player(side), ann_and_bo.player(side.other()))
    for lawn_game in lawn_games {
      allowed.push((game_at(:challenged(side), lawn_game: lawn_game), player))
      allowed.push((game_at(:reported(side), lawn_game: lawn_game), player))
      allowed.push((game_at(:won(side, :loser), lawn_game: lawn_game), opponent))
      allowed.push((game_at(:won(side, :host), lawn_game: lawn_game), "host"))
    }
  }

  expect_only(each<Stage?>(none, some(:challenged(:odd)), some(:challenged(:even))), allowed)
}

test "once a game is reported, the rules allow these changes to it and no others" {
  (side, reporter, objector) = each<(Side, Text, Text)>((:odd, "ann", "bo"), (:even, "bo", "ann"))
  other = side.other()
  endings: List<(Game?, Text)> = [
    (none, "{reporter} host"),
    (game_at(:won(side, :loser)), objector),
    (game_at(:won(other, :loser)), reporter),
    (game_at(:won(side, :host)), "host"),
    (game_at(:won(other, :host)), "host"),
  ]

  contests: List<(Game?, Text)> =
    lawn_games.map(theirs => (some(game_at(:disputed(side, :also_won(theirs)))), copy objector))
  denial: (Game?, Text) = (game_at(:disputed(side, :not_played)), objector)
  expect_only(:reported(side), endings + contests + [denial])
  expect_only(:disputed(side, :not_played), endings + contests)
  expect_only(:disputed(side, :also_won("Cornhole")), [(none, "host")] + endings[1..])

  expect_only(:disputed(side, :also_won("Bocce")), [
    (none, "host"),
    (result_of(:won(side, :loser), "Cornhole", "Bocce"), objector),
    (result_of(:won(other, :loser), "Bocce", "Cornhole"), reporter),
    (result_of(:won(side, :host), "Cornhole", "Bocce"), "host"),
    (result_of(:won(other, :host), "Bocce", "Cornhole"), "host"),
  ])

  expect_only(:won(side, each(:loser, :host)), [
    (none, "host"),
    (game_at(:won(side, :host)), "host"),
    (game_at(:won(other, :host)), "host"),
  ])
}

test "a correction swaps the two claims, and does nothing else to them" {
  (before, after) = (result_of(:won(:odd, :loser), "Cornhole", "Bocce"), each(all_games()))
  if after == before { return }
  is_right = after is none
    or after == result_of(:won(:odd, :host), "Cornhole", "Bocce")
    or after == result_of(:won(:even, :host), "Bocce", "Cornhole")
  expect who_may(before, after) == if is_right { "host" } else { "" }
}

test "a game is between an odd house and an even one" {
  lost = game_at(:won(:odd, :host))
  expect is_allowed(sample_street(), "host", :host, db => db.games.put(ann_and_bo, lost))

  (odd, even) = each(("ann", "cy"), ("bo", "di"), ("bo", "ann"), ("ann", "ann"), ("ann", "nobody"))
  expect not is_allowed(
    sample_street(),
    "host",
    :host,
    db => db.games.put(Pair { odd, even }, lost),
  )
}

test "a player who has a game stays on their side" {
  before = street_with(game_at(each(:challenged(:even), :reported(:odd), :won(:odd, :loser))))
  expect is_allowed(before, "ann", :resident, db => db.players.put("ann", Player { house: 9 }))
  expect is_allowed(before, "cy", :resident, db => db.players.put("cy", Player { house: 8 }))
  expect not is_allowed(before, "ann", :resident, db => db.players.put("ann", Player { house: 8 }))
  expect not is_allowed(before, "bo", :resident, db => db.players.put("bo", Player { house: 9 }))
  expect not is_allowed(before, "host", :host, db => db.players.remove(each("ann", "bo")))
  expect is_allowed(before, "host", :host, db => db.players.remove("cy"))
}

fn note_by(id: Str) -> Private<Note> { Private(id, Note { text: "It bounced first." }) }

fn street_in_dispute() -> State { street_with(game_at(:disputed(:odd, :not_played))) }

// Returns the street with a note from one of the two players in its dispute, and that note's key.
fn street_with_note(side: Side) -> (State, (Text, Text)) {
  key: (Text, Text) = (ann_and_bo.player(side), ann_and_bo.player(side.other()))
  var sample = street_in_dispute()
  sample.notes.put(key, note_by(key.0))
  (sample, key)
}

test "nobody writes a note in another's name" {
  (user_id, owner) = (each("ann", "bo"), each("ann", "bo"))
  note = note_by(owner)
  expect is_allowed(street_in_dispute(), user_id, :host, db => db.notes.put(("ann", "bo"), note))
    == (user_id == "ann" and owner == "ann")
}

test "while a dispute is open, only a note's author can remove it" {
  (before, key) = street_with_note(each(:odd, :even))
  (user_id, role) = (each("ann", "bo", "cy"), each(Role.resident, Role.host))
  expect is_allowed(before, user_id, role, db => db.notes.remove(key)) == (user_id == key.0)
}

test "a dispute can't end and leave a note behind" {
  (before, _) = street_with_note(each(:odd, :even))
  (user_id, role, ending) = each<(Text, Role, Game?)>(
    ("ann", :resident, none),
    ("bo", :resident, some(game_at(:won(:odd, :loser)))),
    ("cy", :host, some(game_at(:won(:even, :host)))),
    ("cy", :host, none),
  )
  expect is_allowed(before, user_id, role, db => db.set_game(ann_and_bo, ending))
  expect not is_allowed(before, user_id, role, db => {
    if ending is some(game) { db.games.put(ann_and_bo, game) } else { db.games.remove(ann_and_bo) }
  })
}

test "a note can only be added to a dispute" {
  game: Game? = each(none, some(game_at(:reported(:odd))), some(game_at(:won(:odd, :loser))))
  note = note_by("ann")
  expect not is_allowed(street_with(game), "ann", :host, db => db.notes.put(("ann", "bo"), note))
  expect not is_allowed(street_in_dispute(), "ann", :host, db => db.notes.put(("ann", "di"), note))
}

// Returns the street with a report by this side that stands denied, and that denial's key.
fn street_with_denial(reporter: Side) -> (State, DenialKey) {
  key = (Bearer(ann_and_bo.player(reporter)), Bearer(ann_and_bo.player(reporter.other())))
  (street_with(game_at(:disputed(reporter, :not_played))), key)
}

test "a denial is never forgotten" {
  side = each(Side.all)
  (before, key) = street_with_denial(side)
  (reporter, denier) = (Text(key.0), Text(key.1))
  (user_id, role, ending) = each<(Text, Role, Game?)>(
    (reporter, :resident, none),
    (denier, :resident, some(game_at(:disputed(side, :also_won("Cornhole"))))),
    (denier, :resident, some(game_at(:won(side, :loser)))),
    ("cy", :host, some(game_at(:won(side.other(), :host)))),
    ("cy", :host, none),
  )
  expect is_allowed(before, user_id, role, db => db.set_game(ann_and_bo, ending))
  expect not is_allowed(before, user_id, role, db => {
    db.set_game(ann_and_bo, ending)
    db.past_denials.remove(key)
  })

  var later = sample_street()
  later.past_denials.put(key, Denial {})
  expect not is_allowed(later, user_id, role, db => db.past_denials.remove(key))
}

test "nobody makes up a denial" {
  (denied, key) = street_with_denial(each(Side.all))
  expect is_allowed(denied, "cy", :host, db => db.past_denials.put(key, Denial {}))
  expect not is_allowed(denied, "cy", :host, db => db.past_denials.put((key.1, key.0), Denial {}))
  expect not is_allowed(denied, "cy", :host, db => db.past_denials.put(("ann", "di"), Denial {}))
  for game in all_games() {
    if game?.stage is some(:disputed(_, :not_played)) { continue }
    expect not is_allowed(street_with(game), "cy", :host, db => db.past_denials.put(key, Denial {}))
  }
}

test "only a host names the party or blows the whistle" {
  role = each(Role.resident, Role.host)
  expect is_allowed(sample_street(), "ann", role, db => { db.is_over = true }) == (role is :host)
  expect is_allowed(sample_street(), "ann", role, db => { db.party_name = "Ours" })
    == (role is :host)

  var ended = sample_street()
  ended.is_over = true
  expect is_allowed(ended, "ann", role, db => { db.is_over = false }) == (role is :host)
}

test "no new game is reported after the final whistle" {
  (first, may) = each<(Game?, Bool)>(
    (none, false),
    (some(game_at(:challenged(:odd))), false),
    (some(game_at(:reported(:odd))), true),
  )
  var before = street_with(first)
  before.is_over = true
  lost = game_at(:won(:odd, :loser))
  expect is_allowed(before, "bo", :resident, db => db.set_game(ann_and_bo, lost)) == may
}

test "after the final whistle, not even a host can start a game, and nobody can send a challenge" {
  first: Game? = each(none, some(game_at(:challenged(:odd))))
  (user_id, role) = (each("ann", "bo", "cy"), each(Role.resident, Role.host))
  var before = street_with(first)
  before.is_over = true
  for game in all_games() {
    if game is none or game == first { continue }
    expect not is_allowed(before, user_id, role, db => db.set_game(ann_and_bo, game))
  }
}

fn ward_at(house: HouseNumber, guardian_id: Text?) -> Player {
  Player { house, has_account: false, guardian_id }
}

// Ann looks after Kit, and Bo after Max. Al and Gran live with Ann, and nobody looks after Gran.
fn street_of_households() -> State {
  var sample = sample_street()
  sample.players.insert("al", Player { house: 1 })
  sample.players.insert("gran", ward_at(1, none))
  sample.players.insert("kit", ward_at(1, "ann"))
  sample.players.insert("max", ward_at(2, "bo"))
  sample
}

test "a guardian can change a ward's details, and no other resident can" {
  (user_id, before) = (each("ann", "al", "bo"), street_of_households())
  may = user_id == "ann"
  resting = Player { ..ward_at(1, "ann"), is_on_break: true }
  expect is_allowed(before, user_id, :resident, db => db.names.put("kit", "Kitty")) == may
  expect is_allowed(before, user_id, :resident, db => db.players.put("kit", resting)) == may
  expect is_allowed(before, user_id, :resident, db => db.players.remove("kit")) == may
  expect is_allowed(before, user_id, :resident, db => db.players.put("lu", ward_at(1, "ann")))
    == may
}

test "a guardian may make just the changes to a ward's game that a player could, even as a host" {
  (before, role) = (each(all_games()), each(Role.resident, Role.host))
  kit_and_max = Pair { odd: "kit", even: "max" }
  var sample = street_of_households()
  sample.set_game(ann_and_bo, before)
  sample.set_game(kit_and_max, before)
  for after in all_games() {
    for id in ["ann", "bo", "al"] {
      expect is_allowed(sample, id, role, db => db.set_game(kit_and_max, after))
        == is_allowed(sample, id, role, db => db.set_game(ann_and_bo, after))
    }
  }
}

test "only their guardian writes or removes a ward's note, which is in the ward's name" {
  (user_id, owner) = (each("ann", "al", "bo"), each("ann", "kit"))
  var before = street_of_households()
  before.set_game(Pair { odd: "kit", even: "bo" }, game_at(:disputed(:odd, :not_played)))
  expect is_allowed(before, user_id, :host, db => db.notes.put(("kit", "bo"), note_by(owner)))
    == (user_id == "ann" and owner == "kit")
  before.notes.put(("kit", "bo"), note_by("kit"))
  expect is_allowed(before, user_id, :host, db => db.notes.remove(("kit", "bo")))
    == (user_id == "ann")
}

test "a host can't confirm a win for a ward whom they take on in the same change" {
  (user_id, ward) = (each("ann", "cy"), each("gran", "lu"))
  expect is_allowed(street_of_households(), user_id, :host, db => {
    db.players.put(ward, ward_at(1, "ann"))
    db.set_game(Pair { odd: ward, even: "bo" }, game_at(:won(:odd, :host)))
  }) == (user_id == "cy")
}

// Bo has denied a report of Kit's, which may still be in dispute.
fn households_with_denial(is_open: Bool) -> State {
  var sample = street_of_households()
  pair = Pair { odd: "kit", even: "bo" }
  sample.set_game(pair, game_at(:disputed(:odd, :not_played)))
  if not is_open { sample.set_game(pair, none) }
  sample
}

test "a household keeps the denials of a ward who leaves" {
  (is_open, is_kept) = (each(false, true), each(false, true))
  is_removed = not is_open and each(false, true)
  expect is_kept == is_allowed(households_with_denial(is_open), "cy", :host, db => {
    if is_kept { db.past_denials.put(("ann", "bo"), Denial {}) }
    if is_removed { db.players.remove("kit") } else { db.players.put("kit", ward_at(1, "al")) }
  })
}

test "nobody passes a denial to another household, or to the denier's wards" {
  key = each<DenialKey>(("al", "bo"), ("gran", "bo"), ("ann", "max"), ("bo", "ann"))
  before = households_with_denial(each(false, true))
  expect not is_allowed(before, "cy", :host, db => db.past_denials.put(key, Denial {}))
}

test "a resident can't make a ward of an account, even their own" {
  var before = street_of_households()
  before.names.put("eve", "Eve")
  expect not is_allowed(
    before,
    each("ann", "eve"),
    :resident,
    db => db.players.put("eve", ward_at(1, "ann")),
  )
}

test "only a host who isn't their guardian hands a player on" {
  (user_id, role) = (each("ann", "al", "cy"), each(Role.resident, Role.host))
  (before, next) = (street_of_households(), each<Text?>(none, some("al")))
  expect is_allowed(before, user_id, role, db => db.players.put("kit", ward_at(1, next)))
    == (role is :host and user_id != "ann")
  expect is_allowed(before, user_id, role, db => db.players.put("gran", ward_at(1, "ann")))
    == (role is :host)
}

test "nobody looks after more than eight players" {
  others = each(6, 7)
  var before = street_of_households()
  for i in 0..others { before.players.put("child {i}", ward_at(1, "ann")) }
  expect is_allowed(
    before,
    "cy",
    :host,
    db => db.players.put(each("lu", "gran"), ward_at(1, "ann")),
  ) == (others == 6)
}

test "a household has one house, and just its guardian has an account" {
  before = street_of_households()
  (id, player) = each<(Text, Player)>(
    ("kit", ward_at(5, "ann")),
    ("ann", Player { house: 5 }),
    ("ann", ward_at(1, none)),
    ("gran", ward_at(1, "cy")),
    ("gran", ward_at(1, "kit")),
    ("gran", ward_at(1, "gran")),
    ("gran", ward_at(1, "nobody")),
    ("al", Player { house: 1, guardian_id: "ann" }),
  )
  expect not is_allowed(before, "cy", :host, db => db.players.put(id, player))
  expect not is_allowed(before, "cy", :host, db => db.players.remove("ann"))
  expect is_allowed(before, "ann", :resident, db => {
    db.players.put("ann", Player { house: 6 })
    db.players.put("kit", ward_at(6, "ann"))
  })
}

// Bo has denied a report of Kit's, and Kit one of Di's.
fn street_with_kits_denials() -> State {
  var sample = sample_street()
  list_as(edit sample, "kit", "Kit", 1)
  sample.past_denials.put(("kit", "bo"), Denial {})
  sample.past_denials.put(("di", "kit"), Denial {})
  sample
}

test "a removed player's denials stay with their name and house" {
  (keeps_against, keeps_own) = (each(false, true), each(false, true))
  expect (keeps_against and keeps_own)
    == is_allowed(street_with_kits_denials(), "cy", :host, db => {
      if keeps_against { db.past_denials.put(("1 kit", "bo"), Denial {}) }
      if keeps_own { db.past_denials.put(("di", "1 kit"), Denial {}) }
      db.players.remove("kit")
    })
}

fn street_without_kit() -> State {
  var sample = sample_street()
  sample.past_denials.put(("1 kit", "bo"), Denial {})
  sample.past_denials.put(("di", "1 kit"), Denial {})
  list_as(edit sample, "kat", "Kat", 1)
  list_as(edit sample, "mover", "KIT", 5)
  sample
}

test "whoever comes to have a name and house carries its denials" {
  (id, takes_against, takes_own) =
    (each("new", "kat", "mover"), each(false, true), each(false, true))
  expect (takes_against and takes_own) == is_allowed(street_without_kit(), "cy", :host, db => {
    if takes_against { db.past_denials.put((Bearer(id), "bo"), Denial {}) }
    if takes_own { db.past_denials.put(("di", Bearer(id)), Denial {}) }
    if id != "mover" { db.names.put(id, " kit") }
    if id != "kat" { db.players.put(id, Player { house: 1 }) }
  })
}

test "nobody passes a denial to another name or house, or turns it round" {
  key = each<DenialKey>(("kat", "bo"), ("mover", "bo"), ("di", "kat"), ("bo", "1 kit"))
  expect not is_allowed(
    street_without_kit(),
    "cy",
    :host,
    db => db.past_denials.put(key, Denial {}),
  )

  left = each<DenialKey>(("1 kat", "bo"), ("3 kit", "bo"), ("1 kit", "di"), ("bo", "1 kit"))
  expect not is_allowed(street_with_kits_denials(), "cy", :host, db => {
    db.remove_player("kit")
    db.past_denials.put(left, Denial {})
  })
}

test "only a leaver who carries both ends of a denial leaves both with their name and house" {
  (has_both_ends, reporter) = (each(false, true), each<Bearer>("1 kit", "ann", "al"))
  var before = street_of_households()
  before.names.put("kit", "Kit")
  if has_both_ends { before.past_denials.put(("kit", "kit"), Denial {}) }
  expect (has_both_ends and reporter != "al") == is_allowed(before, "cy", :host, db => {
    db.remove_player("kit")
    db.past_denials.put((reporter, "1 kit"), Denial {})
  })
}
