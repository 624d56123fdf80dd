// A look over the troll's shoulder at the tolls that he's most tempted by.
import ./coin { Coins }
import ./play
import ./troll
import ./typing

const lines_shown = 3

pub view Notebook() {
  // A word that's ready to play is counted, so the top line is just what it would bring on.
  live is_forecast = typing.verdict == :ready
  live has_words = @is_forecast or not play.game.words.is_empty()
  live prospects = if @is_forecast {
    play.game.forecast(typing.word)
  } else {
    troll.prospects(play.game.posted, play.game.words)
  }

  <section class="notebook" aria-label="The troll’s notebook">
    <header>
      <h2 class="eyebrow">
        if @is_forecast { "After {typing.word}, he’ll post" } else { "The troll is eyeing" }
      </h2>
      if @has_words { <span>"would have earned"</span> }
    </header>
    if not @has_words {
      <p>"Nothing yet. He’s waiting to see how you spell."</p>
    } else {
      most = max(1, @prospects[0].coins)
      <ol>
        for at, prospect in @prospects.first_items(lines_shown) {
          <li
            class.chosen={@is_forecast and at == 0}
            style.background-size="{100 * prospect.coins / most}% 100%"
          >
            <span class="toll">
              <strong>{prospect.toll.title}</strong> " {prospect.toll.wording}"
            </span>
            <Coins count={prospect.coins}/>
          </li>
        }
      </ol>
    }
  </section>
}
