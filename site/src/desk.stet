// Where the player writes a word and reads its bill.
import ./bill { Charge }
import ./bridge { Demand }
import ./coin { Coins }
import ./draft
import ./early_try { EarlyTry }
import ./magpie { Magpie }
import ./moves
import ./notebook { Notebook }
import ./play
import ./typing

pub view Desk(demand: Demand) {
  <div class="desk parchment">
    <WordForm demand={demand}/>
    <Bill/>
    <Notebook/>
    <footer>
      <Magpie/>
      <button class="ghost small" on.click={offer_to_turn_back()}>"Turn back"</button>
    </footer>
  </div>
}

action offer_to_turn_back() {
  skip if running

  detail = "That ends the game, and shows you the cheapest word for this crossing."
  if await moves.agrees_to_end("Turn back?", detail) { moves.turn_back() }
}

view WordForm(demand: Demand) {
  live is_ready = typing.verdict == :ready

  <form
    class="word-form"
    on.submit={
      moves.cross()
      typing.focus()
    }
  >
    <h2>"A word with " <Letter letter={demand.first}/> " and " <Letter letter={demand.second}/></h2>
    <EarlyTry/>
    <div class="entry" class.rebuffed={typing.is_rebuffed}>
      <input
        id="word"
        aria-label="Your word"
        aria-describedby="early-try verdict"
        placeholder="Your word"
        autofocus
        autocomplete="off"
        autocapitalize="none"
        spellcheck="false"
        enterkeyhint="go"
        value={typing.text}
        on.input={typing.retype(value)}
      />
      <button class="pay" class.primary={@is_ready}>
        if not @is_ready {
          "Cross"
        } else if typing.price == 0 {
          "Cross for free"
        } else {
          "Pay {typing.price} and cross"
        }
      </button>
    </div>
    <p id="verdict" role="status" class.ready={@is_ready} class.rebuffed={typing.is_rebuffed}>
      {draft.explain(play.game, typing.word)}
    </p>
  </form>
}

view Letter(letter: u8) {
  <span class="letter" class.used={typing.word.has(letter)}>{draft.capital(letter)}</span>
}

view Bill() {
  live left = play.game.purse - typing.price

  <section class="bill" aria-label="The bill">
    <h2 class="eyebrow">"The bill"</h2>
    if typing.charges.is_empty() {
      <p class="nothing">
        if play.game.posted.is_empty() {
          "The first crossing is free."
        } else if typing.verdict is :blank | :not_letters | :too_long {
          "Each charge appears here as you type."
        } else {
          "No toll touches this one."
        }
      </p>
    } else {
      <ul>
        for charge in typing.charges { <BillLine charge={charge} word={typing.word}/> }
      </ul>
    }
    <dl>
      <div class="total"><dt>"Total"</dt><dd><Coins count={typing.price}/></dd></div>
      <div class="left" class.short={@left < 0}>
        <dt>
          if @left < 0 { "Short by" } else { "Leaves you" }
        </dt>
        <dd><Coins count={@left.abs()}/></dd>
      </div>
    </dl>
  </section>
}

view BillLine(charge: Charge, word: Str) {
  live taxed = charge.toll.sightings(word).flat_map(sighting => sighting.places)

  <li>
    <span class="title">{charge.toll.title}</span>
    <span class="evidence" aria-hidden="true">
      for at, letter in word.bytes key at {
        if @taxed.has(at) { <mark>{draft.capital(letter)}</mark> } else { {draft.capital(letter)} }
      }
    </span>
    <span class="sum">"{charge.times} × {charge.toll.rate}"</span>
    <Coins count={charge.coins}/>
    <span class="wording">{charge.toll.wording}</span>
  </li>
}
