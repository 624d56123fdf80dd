import widgets/dialog
import ./journey { hints_allowed }
import ./toll { Toll }

pub view Help(on.close) {
  <dialog.Dialog aria-label="How to play" on.close={on.close()}>
    <div class="help">
      // Otherwise the button would take the focus, and a small screen would open at the bottom.
      <h2 tabindex="-1" autofocus>"How to play"</h2>
      <ol>
        <li>
          <strong>"Cross twenty times on one purse. "</strong>
          "Each crossing takes a word that has the two letters shown, anywhere and in either order."
        </li>
        <li>
          <strong>"The troll learns. "</strong>
          "After each crossing he tries his unused tolls on all your words so far, and posts the one "
          "that would have earned the most. He knows {Toll.all.size} of them."
        </li>
        <li>
          <strong>"You always see the bill first. "</strong>
          "The first crossing is free, and a new toll never applies to a past one. "
          "A toll never counts a letter twice."
        </li>
        <li>
          <strong>"Keep what you can. "</strong>
          "If no word is left that you can afford, you’re stranded."
        </li>
      </ol>
      <p>
        "Words have three letters or more, and each can be played once. Plurals and endings count, "
        "though the troll may still miss a form. Names don’t count. When you’re stuck, the magpie "
        "will tell you the cheapest word, {hints_allowed} times a game."
      </p>
      <p>
        "Copy your result at the end, and its link sets a friend out on the same bridge with the "
        "same goat."
      </p>
      <h3>"The toll book"</h3>
      <ul>
        <li>
          <strong>"Every game is entered "</strong>
          "when it ends, if you made a crossing. The book is kept in this browser."
        </li>
        <li>
          <strong>"Only first tries count. "</strong>
          "Any later game on the same bridge is practice. A goat’s best is his first try that got "
          "across for the fewest coins, and then the fewest hints."
        </li>
        <li>
          <strong>"There’s a new bridge each day. "</strong>
          "Get across at the first try, on that day or the day before or after, and you win the day. "
          "Days won in a row make your streak."
        </li>
        <li>
          <strong>"The magpie’s price "</strong>
          "is what twenty of her words would cost. It shows at the end, and you can beat it."
        </li>
      </ul>
      <button class="primary" on.click={on.close()}>"Back to the bridge"</button>
    </div>
  </dialog.Dialog>
}
