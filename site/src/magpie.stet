// The magpie knows the cheapest word, and will say so a few times in a game.
import icons { Icon }
import ./bargain
import ./moves
import ./play
import ./typing

pub view Magpie() {
  live hints_left = play.current.hints_left()
  live hint = if play.current.has_hint() {
    bargain.at_crossing(play.game, play.game.words.size)
  } else {
    none
  }

  fn try_hint() {
    if @hint is some(best) { typing.retype(best.word) }
    typing.focus()
  }

  <p class="magpie">
    if @hint is some(best) {
      <Icon name={icons.bird}/>
      "Nothing’s cheaper than "
      <button type="button" class="link" on.click={try_hint()}>{best.word.upper_ascii()}</button>
    } else {
      <button
        type="button"
        class="ghost small"
        disabled={@hints_left == 0}
        on.click={
          moves.ask_magpie()
          try_hint()
        }
      >
        <Icon name={icons.bird}/>
        if @hints_left == 0 {
          "The magpie has flown"
        } else {
          "Ask the magpie ({@hints_left} left)"
        }
      </button>
    }
  </p>
}
