# The Troll's New Tolls

This is a word game in a web page, which pushes you out of your spelling habits. A goat has to cross
a troll's bridge twenty times on one purse, and each crossing takes a word with two given letters.
After each one, the troll studies all your words and posts a toll on the habit that you lean on
most. You try to get across with as many coins as you can.

## Running it

The game is written in Stet, whose pages are experimental, and it has only been tried in Chromium.
Run these commands in this folder.

    stet run --watch    # serves it at http://127.0.0.1:8080
    stet test --scripts # runs the tests, many of which need Chromium
    stet prove          # proves the claims
    stet release        # writes the site to site/dist

## Playing it

Type a word, read its bill, and press Enter to pay and cross. To try it, open
http://127.0.0.1:8080/?bridge=9&goat=little, which sets Little Gruff out on bridge 9 with 100 coins,
and play these four words.

| Letters | Word | The bill | Purse | The troll then posts |
|-|-|-|-|-|
| E and R | TERROR | Nothing | 100 | Growl Rate: 2 coins for each R |
| S and T | STREET | Growl Rate 2 | 98 | Echo Tax: 4 coins for each double letter |
| I and N | GRINNING | Growl Rate 2, Echo Tax 4 | 92 | Clatter Charge: 3 coins if a word starts with two consonants |
| L and S | SPELLS | Echo Tax 4, Clatter Charge 3 | 85 | Round Trip Fare: 5 coins if a word starts and ends with the same letter |

The signboard lists the tolls, the ledger lists your crossings, and the troll's notebook shows which
toll your word would bring on. If you're stuck, ask the magpie for the cheapest word.

The page first opens on today's bridge, and **New game** lets you choose another, or a goat with a
smaller purse. The **toll book** lists your past games, with each goat's best and your daily streak.
At the end, **Copy result** gives you something to send a friend. It's all kept in your browser.

## What is proved, and what is only tested

A rule below that's marked *(proved)* holds for every game. The proofs are about what the rules work
out, and not about what the page hands them, what it shows or what the browser keeps. They cover
calls that return, and say nothing about one that panics or never ends. Indexes and sums that the
compiler can't prove safe are checked as the page runs.

Some other rules are proved in part. The last three rows rest on Stet's experimental model of pages.

| Rule | What is proved | What is only tested |
|-|-|-|
| One entry for each game | A game with a crossing and no entry gets one when it ends, and so does a finished save that can be played in full. The entry has its bridge, goat, words, ending, hints and cost. The book lists each entry that it's handed once, oldest first, and a new one comes last. | Telling one game from another, dating the entry and storing it. |
| Entries never change | The book changes only an entry's mark of practice. A record is written only where the disk has just said there's none, under an id that no stored entry has, and after those on its bridge. | That every entry goes in that way. |
| An early try | The warning has the bridge's own day and the day before, and there's such a day exactly when it's 2 to 365 days off. | When the warning shows. |
| The magpie's price | Which twenty words she plays, and what each costs. | Adding them up. |
| Asking first | No control turns the goat back, or replaces a game under way, without a yes. | Telling whether a game is under way, and what the question says. |
| Saving | Nothing writes the save but crossing, asking the magpie, turning back, starting a game, and entering one that's found to be over. | What each of them writes. |
| Reloading a link | The page replaces its address before it follows a link. | That the new address has no link in it. |

Everything else is only tested, including the numbers in the rules.

- Every proof takes as given how often a word shows a toll's habit. Each toll's count is compared
  with a plain reading of its wording, on every word in the dictionary.
- The dictionary is checked for nearly 400 irregular forms, and for the plurals of words that look
  like nouns.
- Three whole games are played on the page and read back at each crossing, and so is the example
  above. The layout is measured at widths from 340 to 1,280 pixels.
- Two tabs play, reload and wait at random against a plain list of what the book should have, and
  play at random with local storage full. A full disk, local storage turned off, a book that won't
  open, damaged records, old saves and a book of 2,000 games are tried too.

The animations, the drawings and the colors were only looked at.

## The rules

Those that are marked **Always** must always hold, whatever else is changed.

### Crossing and paying

- The three goats set out with 100, 70 and 45 coins.
- Bridges are numbered from 1 to 99999, and each day has the next, by the player's own date.
- A bridge has twenty pairs of letters, which depend only on its number. *(proved)*
- A crossing is allowed exactly when fewer than twenty have been made, the goat hasn't turned back,
  and the word is in the dictionary, has both letters, hasn't been played in this game and costs no
  more than the purse holds. A refused word changes nothing, and the reason given is true.
  *(proved)*
- The dictionary is the game's own, with over 49,000 words of 3 to 16 letters, including plurals and
  endings.
- A word's bill has one line for each posted toll that it has to pay, and no other, in whole coins
  and in the signboard's order. The purse loses exactly the total, and never goes below zero.
  *(proved)*
- A crossing pays only the tolls that were posted before it, so the first is free. Later crossings
  never change what it paid, and no toll comes down. *(proved)*
- After each crossing, even the twentieth, the troll posts the unused toll that would have earned
  the most from all the words so far. A tie goes to the one that's listed first in toll.stet. It's
  the toll that his notebook foretold, and he never runs out. *(proved)*
- There are 42 tolls. Y is always a consonant, and a toll never counts a letter twice, so QUEUE has
  two pairs of vowels.
- **Always:** The tolls, their order and each bridge's letters never change, and no word is ever
  taken out of the dictionary. So the rules need no versions.

### The magpie and the ending

- A game has at most three hints, and asking again at the same crossing uses no more. *(proved)*
- The word for a hint, for the ledger's "Cheapest word" or for the ending is a cheapest unplayed one
  for that crossing, by the signboard as it stood then. If the goat can afford any word, he can
  afford the hint. *(proved)*
- A hint goes into the word field, one Enter away.
- A goat who hasn't got across or turned back is stranded exactly when the troll would take no word
  in the dictionary. So an empty purse isn't the end while a free word remains. *(proved)*
- No toll took more than the one that the ending names as the dearest. *(proved)*
- The magpie's price for a bridge is the cost of twenty crossings made wholly with her words,
  whatever the purse. She takes the cheapest word, then the shortest, and then the first
  alphabetically. The price shows only once the game is over.
- A ledger keeps each charge's name and amount on one line. In the toll book it leaves out the
  cheapest words, which would be hints for that bridge.
- **Always:** Nothing ends a game under way without asking. A yes to a new game enters the old one
  as given up.

### The toll book

- The book opens from the header and the ending. **Always:** Looking in it changes no game.
- **Always:** Every game that ends after at least one crossing is in the book exactly once, with
  just what it paid, whatever is reloaded or done in another tab.
- **Always:** An entry never changes, and no tab loses one that's stored, even when the game can't
  be saved.
- A game is entered when it ends: across, stranded, turned back or given up. One that had already
  ended is entered, and dated, when the page first finds it. Games are in the order that they ended,
  even if the clock is put back.
- A game that's turned back before any crossing has no entry, so it doesn't use up the first try.
  Its ending still names one cheapest word, and its result still says "First try".
- **Always:** A bridge has only one first try, which is its first entry, with whichever goat. Later
  games on it are practice, which never changes a best or wins a day. *(proved)*
- Practice is marked in the book and throughout play. **Always:** If the book can be read, New game
  says that a game would be practice exactly when it would be. So does its question about ending a
  game.
- A goat's best is his first try that got across for the fewest coins. A tie goes to fewer hints,
  and then to the earlier game. *(proved)*
- A day is won if the first try at its bridge got across on that day, the day before or the day
  after. The streak counts won days in a row, back from today, or from yesterday if today's bridge
  has no entry yet. The longest streak counts no day after today. *(proved)*
- Until the first crossing on a bridge that isn't in the book, and whose day is 2 to 365 days off, a
  line by the word field says that ending the game too soon loses that day.
- When no game is under way, and today's bridge is neither showing nor in the book, a button starts
  it with the same goat, even in a page that was left open overnight.

### Results and links

- A copied result's sixth line is a link. It's the page's own address, with a query such as
  `?bridge=9&goat=little` in place of any query or fragment.
- **Always:** The link names the bridge and goat of its game, and neither it nor the result gives
  away any of the words. *(proved)*
- **Always:** A result never says "First try" while the book can't be read. It leaves those words
  out, or says "Practice" if that's known.
- Opening a link starts an ordinary game on that bridge with that goat. If the goat is missing or
  unknown, the player keeps the one that he last had, and a newcomer gets Little Gruff.
- An ending on the link's own bridge stays, so that friends can compare. A game under way there is
  asked about like any other, and a no drops the link.
- If the bridge isn't a bridge's number, in digits alone, no game changes, and the page says that
  the link names no bridge until that's dismissed.
- An address without `bridge` is no link, and is left as it is. Anything else in a link's query is
  ignored, and of two bridges or goats the first counts.
- **Always:** A reload never follows a link a second time. The address loses a link's query and
  fragment as the page opens, whatever comes of the link.

### Saving

- A game that's restored from its save is the same game. Any other save is played up to its first
  refused word, and no further. *(proved)*
- The page warns of a save that it can't read or can't play to its end, asks before a link replaces
  it, and doesn't offer today's bridge over it. Such a save isn't entered when it's found, and a
  move or a new game takes it as it's shown.
- Tabs share the save. A move is dropped, with a notice, if another tab has saved one that this tab
  hadn't shown.
- With local storage full or turned off, each tab plays its own copy of the game. A copy with
  crossings that the stored entry lacks is another game, and gets its own entry. One that's only
  behind may get none. Such a tab looks in the book again when the player comes back to it, makes a
  move, or opens New game or the book.
- If the book can't be stored or read, the page says so, and play goes on without overwriting it. An
  entry waits in the save until the book has it. While the book can't be read, bests and streaks are
  hidden, and a game may lack its mark of practice until its bridge's earlier entry can be read.
- A single entry that can't be read is left out with a warning, but still uses up its bridge's first
  try.
- If a browser loses a game's last moves but keeps its entry, the entry stands, and playing on is a
  new game, for practice.

## Known limits

- A browser that crashes or is killed can lose its last minute of moves, with no warning.
- A browser has no lock on its storage. If two tabs move within a few milliseconds, both end up with
  just one of the moves. If both end the game, it's entered once, but perhaps for the other move.
  That was only tried by hand.
- A yes is dropped, with no notice, once another tab has moved.
- An entry that's stored late goes after those already stored for its bridge, as practice, even if
  its game ended first.
- A book of 2,000 entries takes about a second to load. It takes a fifth of that if they were stored
  by the page's earlier versions.
- A hint is forgotten if the game is restarted before any crossing.
- New game replaces a wholly unplayable save with no question, after only the warning.
- No word list is complete, so the troll may miss a form. New words can change the magpie's prices.
- The ending's ledger scrolls sideways a little at widths near 1,000 pixels.

## The code

The code is in site/src/.

| Part | Files |
|-|-|
| The rules, which have no vars or views | dictionary, inflection, habit, toll, bill, troll, bridge, goat, game, bargain, journey |
| The toll book's rules | entry, ids, book, streak, progress |
| Wording, figures and links | draft, remarks, summary, link |
| The state | play (the save), moves, typing, clerk (the toll book), shelf (its records on disk), today, arrival |
| The views | app, desk, notebook, magpie, signboard, ledger, finale, new_game, new_day, early_try, toll_book, book_warning, help, coin |
| The picture | scene/ |

The top of clerk.stet follows an entry to the disk, and ids.stet says which game is which. The
dictionary is spelled out from the stems in words/, and inflection.stet says how to add one.

A file's tests are beside it, and share the steps in helpers.tests. Those that span several files
are in first_try.tests, saving.tests, two_tabs.tests and full_storage.tests. A page test can't make
the browser refuse its storage or clipboard, so test/refused_storage.mjs does that.

The page uses Stet's look, dialogs, toasts and icons, and extra/data_table for the ledger and the
book. On a phone their rows are restyled, since the table's own cards give each cell a line. It
leaves out the combobox, since suggesting words would play the game for you, and tooltips, since
each toll's wording is always in sight. The bill is a list and not a data table, as it's a receipt
of a few lines with nothing to sort.
