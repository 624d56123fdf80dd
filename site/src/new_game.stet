// The dialog in which the player picks a goat and a bridge.
import widgets/dialog
import ./bridge
import ./clerk
import ./coin { Coins }
import ./goat { Goat }
import ./moves
import ./play
import ./scene/goat_figure { GoatFigure }
import ./shelf
import ./today

const practice_warning = "This game would be practice, and would win no day or best."

pub view NewGame(on.close) {
  var goat = play.game.goat
  var number: bridge.Number? = suggested_bridge()
  var was_refused = false
  live is_misnumbered = @was_refused and @number is none
  live is_practice = @number is some(chosen) and clerk.would_be_practice(chosen)

  task look_in_book {
    restart on @number

    shelf.refresh()
  }

  action set_out() {
    skip if running

    chosen = @number else return
    if play.is_under_way() {
      var detail = "Setting out ends the game that you’re in the middle of."
      if @is_practice { detail += " {practice_warning}" }
      if not await moves.agrees_to_end("Start again?", detail) { return }
    }

    moves.start(chosen, @goat)
    await on.close()
  }

  <dialog.Dialog aria-label="New game" on.close={on.close()}>
    <form on.submit={set_out()}>
      <h2>"Who’s crossing?"</h2>
      <div class="goats" role="radiogroup" aria-label="Goat">
        for choice in Goat.all {
          <GoatCard goat={choice} is_chosen={choice == @goat} on.choose={@goat = choice}/>
        }
      </div>
      <div class="bridge">
        <label>
          "Bridge number"
          // The browser's own message wouldn't say what's wrong.
          <input
            id="bridge-number"
            inputmode="numeric"
            required
            aria-invalid={@is_misnumbered}
            value={edit @number}
            on.invalid.prevent={
              @was_refused = true
              Window.focus("bridge-number")
            }
          />
        </label>
        <button
          type="button"
          aria-pressed={@number == today.number}
          on.click={@number = today.number}
        >
          "Today’s"
        </button>
        <button type="button" on.click={@number = bridge.at_random()}>"Surprise me"</button>
      </div>
      if @is_misnumbered { <p class="danger" role="alert">{bridge.numbering}</p> }
      if @is_practice { <p class="caution" role="status">{practice_warning}</p> }
      <p class="muted">
        "A bridge asks everyone for the same letters, so give a friend its number."
      </p>
      <footer>
        <button type="button" on.click={on.close()}>"Cancel"</button>
        <button class="primary">"Set out"</button>
      </footer>
    </form>
  </dialog.Dialog>
}

// Someone who has just finished today's bridge is offered a fresh one.
fn suggested_bridge() -> bridge.Number {
  is_done = play.game.number == today.number and play.ending is not none
  if is_done { bridge.at_random() } else { today.number }
}

view GoatCard(goat: Goat, is_chosen: Bool, on.choose) {
  <label class="goat">
    <input
      type="radio"
      name="goat"
      aria-label={goat.title}
      checked={is_chosen}
      autofocus={is_chosen}
      on.change={on.choose()}
    />
    <svg viewBox="-62 -126 140 132" aria-hidden="true">
      <GoatFigure goat={goat} fullness={1.0}/>
    </svg>
    <strong>{goat.title}</strong>
    <Coins count={goat.coins}/>
    <small>{goat.motto}</small>
  </label>
}
