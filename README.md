# The Troll's New Tolls

A word game in a web page. A goat has to cross a troll's bridge twenty times on one purse, and each
crossing takes a word with two given letters. The first is free. After each one, the troll studies
all your words and nails up a tax on the spelling habit that you lean on most.

Type a word, read the bill, and press Enter to pay and cross. The troll's notebook shows which toll
your word would bring on, and three times a game the magpie will name the cheapest word. **New game**
offers three goats, with 100, 70 or 45 coins, and any numbered bridge. There's a new bridge each
day, and a number gives everyone the same letters. The game is kept in your browser.

It's written in Stet, whose pages are experimental. It has only been tried in Chromium.

    stet run --watch    # serves it at http://127.0.0.1:8080
    stet test           # runs the tests
    stet prove          # proves the claims
    stet release        # writes the site to site/dist

## Questions for the owner

- **Should a game under way keep the rules that it began with?** A save holds only the player's
  choices, and is played again when it's loaded. So a release that changes a toll would reprice past
  crossings without a word, and one that takes out a word, or a rollback, would cut the game short
  there, with a warning. Tests flag a changed toll, changed letters or a smaller dictionary, but not
  one word swapped for another. The alternative is to number the rules, and keep each old set.
- **Can a published word list be used?** The lists were written for this game, so real words are
  missing, and the magpie may name an odd one, such as ANI or DALS.
- **Should the magpie's word take a second step to play?** It's written into the field, so a second
  Enter on her button pays for it. Its bill is showing by then and no word is cheaper, but it may
  bring on a toll that the player didn't want. The alternative is to leave the focus on the hint.
- **Should sightings overlap?** FIRST pays for one alphabet step, though it has both RS and ST, and
  the page doesn't say why. Counting both would reprice saved games.

## The rules, and what's proved

These are proved for every game.

**Crossing** (game.stet, bridge.stet, dictionary.stet, draft.stet)
- A crossing is allowed exactly when fewer than twenty have been made, the goat hasn't turned back,
  and the word is in the dictionary, has both letters, hasn't been played and costs no more than the
  purse holds. A word that's refused changes nothing, and the reason that's handed to the page is a
  true one.
- A bridge has twenty pairs of letters, which depend only on its number.

**Paying** (bill.stet, draft.stet, game.stet)
- The first crossing is free.
- For any word in the dictionary, the bill that's handed to the page has one line for each posted
  toll that the word has to pay, and no other, in whole coins and in the signboard's order.
  The purse loses exactly the bill's total, and never goes below zero.
- A crossing pays only the tolls that were posted before it. Later crossings never change what it
  paid, and no toll comes down.

**The troll** (troll.stet, game.stet, summary.stet)
- After each crossing, he posts the unused toll that would have earned the most from all the words
  so far. A tie goes to the one that's listed first. He never runs out of tolls.
- The toll that he posts is the one at the top of the notebook's forecast for that word.
- No toll took more than the one that's named as the dearest at the end.

**The magpie** (bargain.stet, journey.stet)
- The word that's found for a hint, for the ledger's hindsight or for the ending is a cheapest one
  in the whole dictionary for that crossing, by the signboard as it stood then. If the goat can
  afford any word, he can afford the hint.
- Asking marks the crossing that the goat is at, and asking again there costs nothing. No more than
  three crossings are marked.

**Ending and saving** (journey.stet, app.stet)
- A goat who is still on his way is stranded exactly when the troll would take no word in the
  dictionary. No game is called over while a word would still be accepted.
- No control calls for turning back, or for a new game in place of one that's found to be under way,
  until the player has said yes to a question. Only those two, crossing and asking the magpie write
  the save. These rest on Stet's experimental model of pages.
- A journey that's saved and restored is the same journey. Any other save is played up to its first
  refused word, and no further.

### Where the proofs stop

They cover calls that return, and say nothing about one that panics or never ends. Indexes and sums
that the compiler can't prove safe are checked at run time. The rest is **only tested**:

- **How often a word shows a toll's habit,** which every proof takes as given. Each toll's count is
  compared with a plain reading of its wording, on every word in the dictionary. The rates, and the
  letters that the bill highlights, have examples that were worked out by hand.
- **Which words are in the dictionary.** Nearly 400 irregular forms are looked up, and the rules of
  spelling have examples.
- **All that the page shows,** and that its controls hand the rules the right word and crossing.
  Three whole games are played on the page, and the bill, signboard, notebook, magpie and ledger are
  read back at each crossing. A bill of fifteen lines is read too, and measured on a phone.
- **What each of those four moves saves** (play.stet), what the questions say, and that a game is
  under way from its first crossing until it ends.
- **Keeping the save in the browser,** as JSON, and sharing it between tabs. A move is dropped, with
  a notice, if another tab has saved one that this tab hadn't shown. A browser has no lock on the
  save, so if two tabs move within a few milliseconds, both end up with just one of the moves. The
  page warns of a save that it can't read or can't play to its end.
- **The numbers:** the purses, the twenty crossings, the three hints, the order of the tolls, the
  letters of the first thousand bridges, and which bridge is today's.
- Which of several cheapest words is named, the other closing figures, and that the poorest goat
  can get across, which is tried on twelve bridges.

The animations and the drawings were only looked at.

## Choices that the brief left open

- A word has 3 to 16 letters, and can be played once in a game.
- There are 42 tolls. A tie goes to the one that's listed first in toll.stet.
- Y is always a consonant, and a toll never counts a letter twice, so QUEUE has two pairs of vowels.
- The troll posts a toll after the twentieth crossing too, though nobody pays it.
- You lose when there's no word left that you can afford, or when you turn back. An empty purse
  isn't the end while a free word remains.
- The dictionary has over 47,000 words, spelled out from the lists of stems in site/src/words/.
  inflection.stet says how to write an entry.

## The code

It's all in site/src/.

| Part | Files |
|-|-|
| The rules, which have no vars or views | dictionary, inflection, habit, toll, bill, troll, bridge, goat, game, bargain, journey |
| Wording and figures | draft, remarks, summary |
| The state | play |
| The views | app, desk, notebook, magpie, signboard, ledger, finale, new_game, help, coin |
| The picture | scene/ |

The page uses Stet's look, dialogs, toasts and icons, and extra/data_table for the ledger. It leaves
out the combobox, since suggesting words would play the game for you, and tooltips, since each toll's
wording is always in sight. The bill is a list and not a data table, as it's a receipt of a few lines
with nothing to sort.
