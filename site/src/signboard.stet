// The posted tolls, a plank for each. A plank lights up when the word being typed has to pay it.
import ./coin { Coins }
import ./play
import ./typing

pub view Signboard() {
  live posted = play.game.posted

  <section class="signboard" class.crowded={@posted.size > 12} aria-label="The signboard">
    <h2>"Tolls" <small>"by order of the troll"</small></h2>
    if @posted.is_empty() { <Notice/> }
    <ol>
      for at, toll in @posted key toll {
        <li
          class.newest={at == @posted.size - 1}
          class.charged={typing.charges.any(charge => charge.toll == toll)}
        >
          <div>
            <span class="title">{toll.title}</span> <span class="wording">{toll.wording}</span>
          </div>
          <Coins count={toll.rate}/>
        </li>
      }
    </ol>
    if not @posted.is_empty() {
      <p class="small-print">"To a troll, Y is always a consonant."</p>
    }
  </section>
}

view Notice() {
  <div class="notice">
    <p><strong>"None yet."</strong></p>
    <p>
      "Cross the bridge twenty times on one purse. Each crossing takes a word with two given letters."
    </p>
    <p>"After each, the troll studies all your words and nails up a tax on your favorite habit."</p>
    <p>"The tolls never come down."</p>
  </div>
}
