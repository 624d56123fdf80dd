// Warns a player who is about to use up a bridge's first try too early to win its day.
import ./clerk
import ./play
import ./shelf
import ./streak
import ./today

pub view EarlyTry() {
  live number = play.game.number
  live is_untried =
    play.game.words.is_empty() and shelf.status != :loading and not clerk.book.has_bridge(@number)

  if @is_untried and streak.day_at_risk(@number, today.date) is some(day) {
    eve = day.plus_days(-1) else panic("it's after today")
    <p id="early-try" class="caution">
      "Bridge {@number} is the daily bridge for " <span>"{day}"</span>
      ". If your first try ends before " <span>"{eve}"</span> ", you lose that day."
    </p>
  }
}
