// Offers today's bridge to a player who hasn't tried it, and isn't in the middle of another.
import ./clerk
import ./moves
import ./play
import ./shelf
import ./today
import ./typing

pub view NewDay() {
  live is_free = not (play.is_under_way() or play.is_save_unplayable)
  live is_untried = shelf.status != :loading and not clerk.book.has_bridge(today.number)

  if @is_free and @is_untried and play.game.number != today.number {
    <div class="new-day" class.pinned={play.ending is not none}>
      <p>"Bridge {today.number} is open."</p>
      <button class="primary" on.click={set_out()}>"Start today’s bridge"</button>
    </div>
  }
}

action set_out() {
  skip if running

  if play.is_under_way() { return }
  moves.start(today.number, play.game.goat)
  await next_draw()
  typing.focus()
}
