import widgets/dialog
import ./journey { hints_allowed }
import ./toll { Toll }

pub view Help(on.close) {
  <dialog.Dialog aria-label="How to play" on.close={on.close()}>
    <div class="help">
      <h2>"How to play"</h2>
      <ol>
        <li>
          <strong>"Cross twenty times on one purse. "</strong>
          "Each crossing takes a word that has the two letters shown, anywhere and in either order."
        </li>
        <li>
          <strong>"The troll learns. "</strong>
          "After each crossing he tries his unused tolls on all your words so far, and posts the one "
          "that would have earned the most. He knows {Toll.all.size} of them."
        </li>
        <li>
          <strong>"You always see the bill first. "</strong>
          "The first crossing is free, and a new toll never applies to a past one."
        </li>
        <li>
          <strong>"Keep what you can. "</strong>
          "If no word is left that you can afford, you’re stranded."
        </li>
      </ol>
      <p>
        "Words have three letters or more, and each can be played once. Plurals and endings count, "
        "but names don’t. When you’re stuck, the magpie will tell you the cheapest word, "
        "{hints_allowed} times a game."
      </p>
      <button class="primary" on.click={on.close()}>"Back to the bridge"</button>
    </div>
  </dialog.Dialog>
}
