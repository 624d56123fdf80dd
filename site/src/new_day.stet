// Offers today's bridge to a player who hasn't tried it, and isn't in the middle of another.
import ./clerk
import ./moves
import ./play
import ./today
import ./typing

pub view NewDay() {
  live is_offered = not play.may_be_under_way()
    and clerk.is_untried(today.number)
    and play.game.number != today.number

  if @is_offered {
    <div class="new-day" class.pinned={play.ending is not none}>
      <p>"Bridge {today.number} is open."</p>
      <button class="primary" on.click={set_out()}>"Start today’s bridge"</button>
    </div>
  }
}

action set_out() {
  skip if running

  if play.is_under_way() { return }
  moves.start(today.number, play.game.goat)
  await next_draw()
  typing.focus()
}
