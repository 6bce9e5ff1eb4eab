// A game as a host sees it, with the buttons that settle it.
import calls { CallError }
import widgets/dialog
import widgets/relative_time { RelativeTime }
import widgets/toasts
import ../../share/game { Game, denial_warning, denied_before_code }
import ../../share/street { Side }
import ../../src/players { Neighbor }
import ../../src/referee { Match, Verdict }
import ./neighbor_tag { NeighborTag, is_reachable }

pub view MatchCard(listed: Match, is_over: Bool, on.ruled) {
  live decision = calls.deciding_on(listed.game)

  fn rule(verdict: Verdict) {
    // The question takes time, so what was on the screen is noted before it's asked.
    (odd_id, even_id, seen) = (copy listed.odd.id, copy listed.even.id, copy @decision.seen)
    is_warned = verdict is :point_to(side) and listed.warn_for.has(side)
    is_accepted = match verdict {
      :point_to(side) => await confirm_point(listed, side, is_warned)
      :throw_out => await confirm_throwing_out(is_over)
    }

    if not is_accepted { return }
    await Server.referee.rule(odd_id, even_id, seen, verdict, is_warned) catch refusal {
      if not await confirm_despite_denial(refusal) { return }
      await Server.referee.rule(odd_id, even_id, seen, verdict, is_warned: true)
    }

    toasts.show(announcement(verdict), kind: :success)
    await on.ruled()
  }

  <article class="card match" aria-label="{listed.odd.name} against {listed.even.name}">
    <div class="row">
      <StatusBadge status={status_of(listed.game)}/>
      <RelativeTime class="muted end" at={listed.game.changed_at} is_past={true}/>
    </div>
    <div class="corners">
      for side in Side.all key side {
        player = player_on(listed, side)
        <div class="corner {side.name}">
          <NeighborTag neighbor={player}/>
          <p class="says">{what_they_say(listed, player)}</p>
          note = if side is :odd { listed.odd_note } else { listed.even_note }
          if not note.is_blank() { <p class="note">"“{note}”"</p> }
          if listed.may_rule and listed.game.winner() != side {
            <button class="team" on.click={await rule(:point_to(side))}>
              "Point to {player.name}"
            </button>
          }
        </div>
      }
    </div>
    if listed.may_rule {
      <button class="ghost" on.click={await rule(:throw_out)}>"Throw it out"</button>
    } else {
      whose = if listed.is_own_game { "own" } else { "household's" }
      <p class="muted">"This is your {whose} game, so only another host can rule on it."</p>
    }
  </article>
}

pub fn player_on(listed: Match, side: Side) -> Neighbor {
  if side is :odd { listed.odd } else { listed.even }
}

pub fn key_of(listed: Match) -> Text { "{listed.odd.id} {listed.even.id}" }

fn what_they_say(listed: Match, player: Neighbor) -> Text {
  (game, side) = (listed.game, player.side)
  played = game.lawn_game_won_by(side)
  match game.stage {
    :challenged(by) => if by == side { "Sent a challenge at {played}" } else { "Was challenged" }
    :reported(by) | :disputed(by, _) if by == side => "Says they won at {played}"
    :reported(_) if listed.was_denied_before => "Hasn't answered, but denied an earlier report"
    :reported(_) => if is_reachable(player) {
      "Hasn't answered"
    } else {
      "Has no phone, so ask them"
    }
    :disputed(_, :also_won(_)) => "Says they won at {played}, in reply"
    :disputed(_, :not_played) => "Says they haven't played"
    :won(by, _) => if by == side { "Won at {played}" } else { "Lost" }
  }
}

pub table Status | label: Str      | tone: Literal {
  challenge      | "Challenge"     | ""
  unconfirmed    | "Unconfirmed"   | "warning"
  disputed       | "Disputed"      | "danger"
  confirmed      | "Confirmed"     | "success"
  ruled          | "Host's ruling" | "success"
}

pub fn status_of(game: Game) -> Status {
  match game.stage {
    :challenged(_) => :challenge
    :reported(_) => :unconfirmed
    :disputed(_, _) => :disputed
    :won(_, :loser) => :confirmed
    :won(_, :host) => :ruled
  }
}

pub view StatusBadge(status: Status) { <span class="badge {status.tone}">{status.label}</span> }

// If a point was refused for an earlier denial, asks whether to give it anyway. Any other refusal
// is passed on.
pub fn confirm_despite_denial(refusal: CallError) -> Bool {
  if refusal.code != denied_before_code { fail refusal }
  await confirm_warning(refusal.message, giving: "the point")
}

fn confirm_warning(warning: Str, giving: Str) -> Bool {
  await dialog.confirm(
    warning,
    detail: "Ask them whether this game was played, before you give {giving}.",
    accept: "Give it anyway",
  )
}

// A warning replaces the usual question. If it came next, a second tap on that could accept it.
fn confirm_point(listed: Match, side: Side, is_warning: Bool) -> Bool {
  (winner, loser) = (player_on(listed, side).name, player_on(listed, side.other()).name)
  if is_warning {
    return await confirm_warning(denial_warning(loser), giving: "{winner} the point")
  }

  await dialog.confirm(
    "Did {winner} beat {loser}?",
    detail: "That gives the {side.team} the point.",
    accept: "Yes, give the point",
  )
}

fn confirm_throwing_out(is_over: Bool) -> Bool {
  rematch = if is_over {
    "can't play again unless play is resumed"
  } else {
    "are free to play again"
  }

  await dialog.confirm(
    "Throw this game out?",
    detail: "Neither side gets a point from it, and the two {rematch}.",
    accept: "Yes, throw it out",
    is_destructive: true,
  )
}

fn announcement(verdict: Verdict) -> Text {
  match verdict {
    :point_to(side) => "The point goes to the {side.team}."
    :throw_out => "The game has been thrown out."
  }
}
