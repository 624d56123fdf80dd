// Warns a player who is about to use up a bridge's first try too early to win its day.
import ./clerk
import ./play
import ./streak
import ./today

// After a crossing the first try is under way, and it's too late to leave it for another day.
pub view EarlyTry() {
  live number = play.game.number
  live can_still_wait = play.game.words.is_empty() and clerk.is_untried(@number)

  if @can_still_wait and streak.day_at_risk(@number, today.date) is some(risk) {
    <p id="early-try" class="caution">
      "Bridge {@number} is the daily bridge for " <span>"{risk.day}"</span>
      ". If your first try ends before " <span>"{risk.winnable_from}"</span> ", you lose that day."
    </p>
  }
}
