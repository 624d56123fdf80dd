// What takes the desk's place when the game is over.
import browser
import widgets/toasts
import ./bargain
import ./bridge { crossing_count }
import ./clerk
import ./coin { Coins }
import ./journey { Ending }
import ./play
import ./shelf
import ./streak
import ./summary
import ./today

pub view Finale(ending: Ending, on.play_again, on.open_book) {
  live made = play.game.words.size
  live number = play.game.number
  live magpies_price = bargain.magpies_price(@number)

  <section class="finale parchment" aria-label="The end">
    // The heading takes the focus, so that one Enter too many doesn't press a button.
    <h2 tabindex="-1" autofocus>
      match ending {
        :across => "{play.game.goat.title} got the better of the troll!"
        :stranded => "Stranded at crossing {@made + 1}"
        :turned_back => "Turned back at crossing {@made + 1}"
      }
    </h2>
    if clerk.is_new_best { <p class="badge mark">"New best"</p> }
    if clerk.is_practice { <p class="badge mark">"Practice"</p> }
    if bargain.at_crossing(play.game, @made) is some(best) {
      <p class="way-out">
        "The cheapest word there was " <strong>{best.word.upper_ascii()}</strong>
        ", at {best.coins.with_noun("coin", "coins")}."
      </p>
    }
    <Strip/>
    <Figures/>
    <Standing magpies_price={@magpies_price}/>
    <div class="row">
      <button class="primary" on.click={on.play_again()}>"Play again"</button>
      <button on.click={copy_result(@magpies_price)}>"Copy result"</button>
      <button on.click={on.open_book()}>"Open the toll book"</button>
    </div>
  </section>
}

view Strip() {
  <ol aria-label="What each crossing cost">
    for at in 0..crossing_count {
      if play.game.paid.get(at) is some(coins) {
        <li class="sting-{summary.sting(coins).name}">"{coins}"</li>
      } else {
        <li aria-hidden="true"></li>
      }
    }
  </ol>
}

view Figures() {
  <dl class="figures">
    <div><dt class="eyebrow">"Kept"</dt><dd><Coins count={play.game.purse}/></dd></div>
    <div>
      <dt class="eyebrow">"Paid"</dt>
      <dd><Coins count={play.game.paid.sum()}/></dd>
    </div>
    <div>
      <dt class="eyebrow">"Free crossings"</dt>
      <dd>"{play.game.paid.count(coins => coins == 0)}"</dd>
    </div>
    if summary.dearest_toll(play.game) is some(dearest) {
      <div>
        <dt class="eyebrow">"Dearest toll"</dt>
        <dd><Coins count={dearest.coins}/> <small>" {dearest.toll.title}"</small></dd>
      </div>
    }
  </dl>
}

// How the game compares with others.
view Standing(magpies_price: Int) {
  <dl class="standing">
    <div><dt class="eyebrow">"Hints used"</dt><dd>"{play.current.hinted_crossings.size}"</dd></div>
    <div><dt class="eyebrow">"Magpie’s price"</dt><dd><Coins count={magpies_price}/></dd></div>
    if shelf.status == :ready {
      <div>
        <dt class="eyebrow">"Streak"</dt><dd>"{streak.current(clerk.book, today.date)}"</dd>
      </div>
    }
  </dl>
}

action copy_result(magpies_price: Int) {
  skip if running

  hints = play.current.hinted_crossings.size
  address = "{window.origin}{Window.address()}"
  boast = summary.boast(play.game, clerk.attempt, hints, magpies_price, address)
  if await Clipboard.write(boast) {
    toasts.show("Copied. Send it to a friend.", kind: :success)
  } else {
    toasts.show("This browser wouldn’t copy it.", kind: :error)
  }
}
