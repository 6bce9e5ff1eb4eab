// The button that gives the waiting reports to their reporters in one go.
import widgets/dialog
import widgets/toasts
import ../../share/street { Side }
import ../../src/referee { Match, Report }

pub view ConfirmAll(waiting: List<Match>) {
  action confirm_all() {
    skip if running

    // People play on while the question is open, so what it's about is noted before it's asked.
    asked = waiting.filter(can_confirm)
      .map(it => Report { odd_id: it.odd.id, even_id: it.even.id, game: it.game })
    question = "Confirm {asked.size.with_noun("waiting report", "waiting reports")}?"
    detail = points_from(asked) + what_stays(waiting.size - asked.size)
    if not await dialog.confirm(question, detail: detail, accept: "Yes, confirm") { return }

    confirmed = await Server.referee.confirm_all(asked)
    toasts.show("{confirmed.with_noun("report", "reports")} confirmed.", kind: :success)
  }

  // An open question would go with its button, if others settled the reports in the meantime.
  if waiting.any(can_confirm) or confirm_all.running {
    <button aria-busy={confirm_all.running} on.click={confirm_all()}>"Confirm all"</button>
  }
}

// A point that follows a denial has a question of its own, on its card.
fn can_confirm(listed: Match) -> Bool { listed.may_rule and not listed.was_denied_before }

fn points_from(asked: [Report]) -> Text {
  Side.all
    .map(side => "{side.team} +{asked.count(it => it.game.stage == :reported(side))}")
    .join(", ")
}

fn what_stays(count: Int) -> Text {
  if count == 0 { return "" }
  reports = count.with_noun("report", "reports")
  ". This leaves out {reports} where your household played, or the loser denied an earlier one."
}
