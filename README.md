# The Troll's New Tolls

A word game in a web page. A goat has to cross a troll's bridge twenty times on one purse, and each
crossing takes a word with two given letters. The first is free. After each one, the troll studies
all your words and nails up a tax on the spelling habit that you lean on most.

Type a word, read the bill, and press Enter to pay and cross. The troll's notebook shows which toll
your word would bring on, and three times a game the magpie will name the cheapest word. **New game**
offers three goats, with 100, 70 or 45 coins, and any numbered bridge. There's a new bridge each
day, and a number gives everyone the same letters. The **toll book** lists your past games, with
each goat's best and your daily streak. It's all kept in your browser. **Copy result** gives you
something to send a friend, with a link to the same bridge and goat.

It's written in Stet, whose pages are experimental. It has only been tried in Chromium.

    stet run --watch    # serves it at http://127.0.0.1:8080
    stet test --scripts # runs the tests, and the script in test/, which needs Chromium
    stet prove          # proves the claims
    stet release        # writes the site to site/dist

## What the owner has settled

- The tolls, their order and each bridge's letters never change, and no word is ever taken out. So
  the rules need no versions.
- We keep our own word list.
- The magpie's word stays one Enter away.
- Sightings don't overlap: a toll never counts a letter twice, as How to play says.
- A game that's turned back before any crossing still says "First try".
- The limit below, on two tabs that end one game within milliseconds, is accepted.

These known limits are accepted too:

- A browser that crashes can lose its last minute of moves.
- A hint is forgotten if the game is restarted before any crossing.
- A yes is dropped, with no notice, once another tab has moved.
- New game replaces a wholly unplayable save with no question, after only the banner.
- The ending's ledger scrolls sideways a little at widths near 1,000 pixels.
- An entry that's stored late goes after those already stored for its bridge, as practice, even if
  its game ended first.
- A book of 2,000 new entries takes about a second to load, where it took a fifth of one.

## The toll book

It opens from the header and the ending, and is kept in the browser. These must always hold:

- Every game that ends after at least one crossing is in the book exactly once, with just what it
  paid, whatever is reloaded or done in another tab. Its entry never changes.
- An entry that the book has stored is never changed or lost by another tab, even when the game
  can't be saved.
- A bridge has only one first try, and practice never changes a best or wins a day.
- If the book can be read, New game says that a game would be practice exactly when it would be.
- Looking in the book changes no game, and nothing ends a game under way without asking.

The rest of its rules:

- **Entries.** A game is entered when it ends: across, stranded, turned back, or given up for a new
  game. One that had already ended is entered, and dated, when the page first finds it. If the book
  can't be stored or read, the page says so and play goes on, without overwriting it.
- **First tries.** A bridge's first entry, with whichever goat, is its first try. Later games on it
  are marked Practice, in the book and throughout play. New game says so beforehand, for a bridge
  that's in the book or is that of the game under way, and so does its question about ending a game.
- **Bests.** A goat's best is his first try that got across for the fewest coins. A tie goes to
  fewer hints, and then to the earlier game.
- **The streak.** A day is won if the first try at its bridge got across on that day, the day before
  or the day after. The streak counts won days in a row, back from today, or from yesterday if
  today's bridge has no entry yet. The longest streak counts no day after today.
- **An early try.** Until the first crossing on a bridge that isn't in the book, and whose day is 2
  to 365 days off, a line by the word field says that ending the game too soon loses that day.
- **The magpie's price** for a bridge is the cost of twenty crossings made wholly with her words,
  whatever the purse. Among equally cheap words she takes the shortest, and then the first
  alphabetically. It shows only once the game is over.
- **A new day.** When no game is under way, and today's bridge is neither showing nor in the book, a
  button starts it with the same goat, even in a page that was left open overnight.

## Links

The copied result's sixth line is the page's own address, with a query such as
`?bridge=9&goat=little` in place of any query or fragment. These must always hold:

- A copied link names the bridge and goat of the game that it came from, and gives away none of its
  words.
- A reload never follows a link a second time.
- A copied result never says "First try" while the book can't be read. It leaves those words out, or
  says "Practice" if that's known.

The rest of their rules:

- **Opening one** starts an ordinary game on that bridge with that goat. If the goat is missing or
  unknown, the player keeps the one that he last had, and a newcomer gets Little Gruff.
- **An ending on that same bridge stays,** so that friends can compare.
- **A game under way isn't ended without asking,** even on the same bridge, since the toll book's
  rule outranks the link. A yes enters it as given up. A no drops the link, and so does a yes once
  another tab has moved. The page also asks before a link replaces a save that it can't read or
  can't play to its end.
- **A bridge that isn't a whole number from 1 to 99999,** in digits alone, changes no game, and the
  page says that the link names no bridge, until that's dismissed.
- **The address bar** loses a link's query and fragment as the page opens, whatever comes of the
  link. An address without `bridge` is no link, and is left as it is. Anything else in the query is
  ignored, and of two bridges or goats the first counts.

## The rules, and what's proved

These are proved for every game. They're about what the rules work out. That the page shows it, and
that the browser keeps it, is only tested.

**Crossing** (game.stet, bridge.stet, dictionary.stet, draft.stet)
- A crossing is allowed exactly when fewer than twenty have been made, the goat hasn't turned back,
  and the word is in the dictionary, has both letters, hasn't been played and costs no more than the
  purse holds. A word that's refused changes nothing, and the reason given is a true one.
- A bridge has twenty pairs of letters, which depend only on its number.

**Paying** (bill.stet, draft.stet, game.stet)
- The first crossing is free.
- The bill for any word in the dictionary has one line for each posted toll that the word has to
  pay, and no other, in whole coins and in the signboard's order.
- The purse loses exactly the bill's total, and never goes below zero.
- A crossing pays only the tolls that were posted before it. Later crossings never change what it
  paid, and no toll comes down.

**The troll** (troll.stet, game.stet, summary.stet)
- After each crossing, he posts the unused toll that would have earned the most from all the words
  so far. A tie goes to the one that's listed first. He never runs out of tolls.
- The toll that he posts is the one at the top of the notebook's forecast for that word.
- No toll took more than the one that's named as the dearest at the end.

**The magpie** (bargain.stet, journey.stet)
- The word for a hint, for the ledger's "Cheapest word" or for the ending is a cheapest unplayed one
  for that crossing, by the signboard as it stood then. If the goat can afford any word, he can
  afford the hint.
- A game has at most three hints, and asking again at the same crossing uses no more.
- Her own game on a bridge has twenty crossings. Each word is the cheapest, then the shortest and
  then the first alphabetically, and pays the tolls that her earlier words brought on. Adding them
  up for her price is only tested.

**The toll book** (progress.stet, book.stet, streak.stet)
- A game with a crossing gets one entry when it ends or is given up, unless it has one already. So
  does a finished game that the page finds saved, if it can play all of it. The entry has the game's
  bridge, goat, words, ending and hints, and just what the purse lost. Telling one game from
  another, dating the entry and storing it in the book are only tested.
- The book has every game that it's handed exactly once, oldest first, and a new entry comes after
  them all.
- A record is only written where the disk has just said that there's none. It takes no stored
  entry's id, and comes after those on its bridge. That all go in that way is only tested.
- No bridge has two first tries. The book marks an entry as practice when an earlier one has the
  same bridge, and changes nothing else in it.
- Each goat's best, the streak and the longest streak are just as "The toll book" above says.
- Adding a practice game changes no best, and wins no day.
- The day that an early try is warned of is that bridge's own, and there's one exactly when it's 2
  to 365 days off. When the warning shows is only tested.

**Links** (link.stet, summary.stet, app.stet)
- The result ends with a link to the page's address, and the page reads that link back as just that
  game's bridge and goat.
- The result and its link give away no words. They'd be just the same with any other words that cost
  the same at each crossing.
- A reload never follows a link again. What's proved is that the page replaces its address before it
  follows a link. That the new address has no link in it is only tested.

**Ending and saving** (journey.stet, app.stet)
- A goat who is still on his way is stranded exactly when the troll would take no word in the
  dictionary. No game is called over while a word would still be accepted.
- No button or link turns the goat back, or replaces a game under way, until the player has said yes
  to a question. Telling whether a game is under way, and what the question says, are only tested.
- Nothing writes the save but crossing, asking the magpie, turning back, starting a game, and
  entering one that's found to be over. What each of them writes is only tested.
- A game that's restored from its save is the same game. Any other save is played up to its first
  refused word, and no further.

### Where the proofs stop

They cover calls that return, and say nothing about one that panics or never ends. Indexes and sums
that the compiler can't prove safe are checked at run time. The proofs about asking first, writing
the save and replacing the address rest on Stet's experimental model of pages.

Besides what's named above, these are **only tested**:

- **How often a word shows a toll's habit,** which every proof takes as given. Each toll's count is
  compared with a plain reading of its wording, on every word in the dictionary. The rates, and the
  letters that the bill highlights, have examples that were worked out by hand.
- **Which words are in the dictionary.** Nearly 400 irregular forms are looked up, and the rules of
  spelling have examples. Each word that ends in -tion, -ment or the like has a plural, or is listed
  as having none.
- **All that the page shows,** and that its controls hand the rules the right word and crossing.
  Three whole games are played on the page, and the bill, signboard, notebook, magpie and ledger are
  read back at each crossing. A bill of fifteen lines is read too, and measured on a phone.
- **Keeping the save in the browser,** as JSON, and sharing it between tabs. A move is dropped, with
  a notice, if another tab has saved one that this tab hadn't shown. A browser has no lock on the
  save, so if two tabs move within a few milliseconds, both end up with just one of the moves. The
  page warns of a save that it can't read or can't play to its end. A browser that crashes or is
  killed can lose its last minute of moves, and the page doesn't warn of that.
- **Keeping the book in the browser** (shelf.stet, play.stet), with no entry written over. Two tabs
  play, reload and wait at random against a plain list of what should be there, and play at random
  with local storage full. A full disk, local storage turned off, a book that won't open, damaged
  records and 2,000 games are tried too. If two tabs end one game within a few milliseconds it's
  entered once, but the entry may be for either tab's move. That was only tried by hand.
- **That looking in the book changes no game,** which game is shown as Practice or New best, when
  today's bridge is offered, and the local date. The owner's cases are played on the page.
- **What New game says of practice,** which is compared with how the game is then marked, for each
  kind of save and of record.
- **What opening a link does** (arrival.stet). The owner's cases are played on the page.
- **The query's spelling,** the reading of links that the page didn't write, and that Copy result
  hands over the game and the address that are showing, and says "First try" only when that's known.
- **That a charge stays on one line of the ledger,** which is measured at widths from 340 to 1280.
- **The numbers:** the purses, the twenty crossings, the three hints, the order of the tolls, the
  letters of the first thousand bridges, and which bridge is today's.
- Which of several cheapest words a hint names, the other closing figures, and that the poorest goat
  can get across, which is tried on twelve bridges.

The animations, the drawings and the colors were only looked at.

## Choices that the brief left open

- A word has 3 to 16 letters, and can be played once in a game.
- There are 42 tolls. A tie goes to the one that's listed first in toll.stet.
- Y is always a consonant, and a toll never counts a letter twice, so QUEUE has two pairs of vowels.
- The troll posts a toll after the twentieth crossing too, though nobody pays it.
- You lose when there's no word left that you can afford, or when you turn back. An empty purse
  isn't the end while a free word remains.
- The dictionary has over 49,000 words, spelled out from the lists of stems in site/src/words/.
  inflection.stet says how to write an entry. Plurals and endings count, but no list is complete, so
  the troll may still miss a form. New words can change the magpie's prices.
- A game that's turned back before any crossing has no entry, so it doesn't use up the first try,
  though its ending names one cheapest word. Its copied result says "First try" all the same.
- A ledger keeps each charge's name and amount on one line.
- A past game's ledger leaves out the cheapest words, which would be hints for a game on that bridge.
- Games are in the order that they ended, even if the clock is put back.
- With local storage full or turned off, each tab plays its own copy of the game. A copy with
  crossings that the stored entry lacks is another game, and gets its own entry. One that's only
  behind may get none. Such a tab looks in the book again when the player comes back to it, makes a
  move, or opens New game or the book.
- The move that ends a game saves its entry too, which waits there until the book has it. While the
  book can't be read, bests and streaks are hidden, and a game may lack its mark of practice until
  its bridge's earlier entry can be read. A single entry that can't be read is left out with a
  warning, but still uses up its bridge's first try.
- If a browser loses a game's last moves but keeps its entry, the entry stands, and playing on is a
  new game, for practice.
- A save that this version can't play to its end isn't entered when it's found. A move or a new game
  takes it as it's shown. Today's bridge isn't offered over such a save, or one that can't be read.

## The code

It's all in site/src/.

| Part | Files |
|-|-|
| The rules, which have no vars or views | dictionary, inflection, habit, toll, bill, troll, bridge, goat, game, bargain, journey |
| The toll book's rules | entry, book, streak, progress |
| Wording, figures and links | draft, remarks, summary, link |
| The state | play, shelf, today, arrival |
| The views | app, desk, notebook, magpie, signboard, ledger, finale, new_game, new_day, early_try, toll_book, book_warning, help, coin |
| The picture | scene/ |

The page uses Stet's look, dialogs, toasts and icons, and extra/data_table for the ledger and the
book. On a phone their rows are restyled, since the table's own cards give each cell a line. It
leaves out the combobox, since suggesting words would play the game for you, and tooltips, since
each toll's wording is always in sight. The bill is a list and not a data table, as it's a receipt
of a few lines with nothing to sort. `storage.records` reads the book but doesn't write it, since it
would write over a record that it hadn't heard of.
