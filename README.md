# The Troll's New Tolls

A word game in a web page. A goat has to cross a troll's bridge twenty times on one purse, and each
crossing takes a word with two given letters. The first is free. After each one, the troll studies
all your words and nails up a tax on the spelling habit that you lean on most.

Type a word, read the bill, and press Enter to pay and cross. The troll's notebook shows which toll
your word would bring on, and three times a game the magpie will name the cheapest word. **New game**
offers three goats, with 100, 70 or 45 coins, and any numbered bridge. There's a new bridge each
day, and a number gives everyone the same letters. The game is kept in your browser.

It's written in Stet, whose pages are experimental. It has only been tried in Chromium.

    stet run --watch    # serves it at http://127.0.0.1:8080
    stet test           # runs the tests
    stet prove          # proves the claims
    stet release        # writes the site to site/dist

## The rules, and what's proved

These are proved for every game, by the claims in game.stet, bill.stet and troll.stet.

- A crossing is allowed exactly when fewer than twenty have been made, and the word is in the
  dictionary, has both letters, hasn't been played and costs no more than the purse holds. A word
  that's refused changes nothing.
- The first crossing is free.
- A bill lists every posted toll that the word has to pay, and no other, in whole coins. The purse
  loses exactly the bill's total, and never goes below zero.
- After each crossing, the troll posts one toll that isn't up yet, and no other unused toll would
  have earned more from all the words so far.
- A crossing pays only the tolls that were posted before it. Later crossings never change what it
  paid, and no toll comes down.

bargain.stet proves that its search finds a cheapest unplayed word with both letters, in whatever
list it's given. journey.stet proves that no more than three crossings are marked as hinted.

The proofs take three things as given, which are **only tested**: finding a word in the dictionary,
checking it for the two letters, and counting how often it shows a toll's habit. Each toll has
examples that were worked out by hand. The proofs also say nothing about a call that panics, so it's
only tested that a bridge deals twenty pairs and that the troll never runs out of tolls.

Also only tested are the tie-break, the notebook's forecast, when a game ends, which crossing a hint
is for, the closing figures, saving, and all that the page shows. That the poorest goat can get
across is tested on twelve bridges. The animations and the drawings were only looked at.

## Choices that the brief left open

- A word has 3 to 16 letters, and can be played once in a game.
- There are 42 tolls. A tie goes to the one that's listed first in toll.stet.
- Y is always a consonant, and a toll never counts a letter twice, so QUEUE has two pairs of vowels.
- The troll posts a toll after the twentieth crossing too, though nobody pays it.
- You lose when there's no word left that you can afford, or when you turn back. An empty purse
  isn't the end while a free word remains.
- The dictionary has about 47,000 words, spelled out from the lists of stems in site/src/words/.
  Those were written for this game and not checked against a published dictionary, so some real
  words are missing and a few odd forms get in. inflection.stet says how to write an entry.

## The code

It's all in site/src/.

| Part | Files |
|-|-|
| The rules, which have no vars or views | dictionary, inflection, habit, toll, bill, troll, bridge, goat, game, bargain, journey |
| Wording and figures | draft, remarks, summary |
| The state | play |
| The views | app, desk, notebook, magpie, signboard, ledger, finale, new_game, help, coin |
| The picture | scene/ |

The page uses Stet's look, dialogs, toasts and icons, and extra/data_table for the ledger. It leaves
out the combobox, since suggesting words would play the game for you, and tooltips, since each toll's
wording is always in sight. The bill is a list and not a data table, as it's a receipt of a few lines
with nothing to sort.
