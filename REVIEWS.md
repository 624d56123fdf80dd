# Reviews

## 2027-01-09, at b6d6303

**No bug found.** The built page was tried in Chromium, and in no other browser.

- **The rules.** 24 random games, with all three goats and on bridges from 1 to 99999, were compared
  with a separate model that reads each toll from its wording. Every bill, forecast, ledger line,
  cheapest word and magpie's price agreed. Plurals, endings and everyday words were sampled.
- **Links.** Broken escapes, stray parameters, fragments and odd digits; Back, Forward and reload;
  two links at once; and a link over a game under way, an ending and a book of 2,000 games.
- **Saving.** Storage that's refused, full or cleared, a book that won't open, a frozen tab, two
  tabs, a save with an unknown word, and a browser that's quit or killed.
- **Controls.** Double clicks, a held Enter, odd words and bridge numbers, three time zones, and the
  ledger at widths from 320 to 1280.

### For the owner to decide

These were all seen. None breaks a stated rule, but each could hurt a player. The worst is first.

1. **A browser that's killed loses recent crossings, and the page doesn't say so.** Open
   `?bridge=10`, play ACE ABLE AKIN BEAT BACON FACES FLAPS FARMS GRUBBY FIGHTS four seconds apart,
   kill the browser and reopen the page. It's at crossing 1 with a full purse, and not at 11. If the
   game had just got across, the book keeps its entry, but the page opens at crossing 1, marked
   Practice, so the result can't be copied. An ordinary quit loses nothing. Should a game outlast a
   crash, as the book does?
2. **While the book can't be read, a practice game is sent to friends as a first try.** Play ACE on
   bridge 10 and turn back. With IndexedDB refused, play the bridge again and copy the result. It
   says "First try", and the book later lists that game as Practice. The page does warn that the
   book can't be read. Should the result leave the words out then?
3. **A hint at the first crossing can be had without being counted.** On bridge 9, ask the magpie,
   who names ARE. Open `?bridge=9` before crossing, play ARE and get across. The book has a first
   try with 0 hints, and hints break ties for a best. The first word is free anyway, so it's worth
   little.
4. **A yes can be dropped without a word.** With a game under way, open `?bridge=10` in a second
   tab. Cross in the first tab, and then press "End the game" in the second. The question closes,
   the old game stays, and the link is gone from the address. Other dropped moves get a notice.
5. **New game replaces a save that this version can't play without asking,** if none of its words
   can be played, though a link does ask. With the saved words ZORBING ACTS, "Set out" erases them
   at once. A banner has warned that a move would.
6. **The ending's ledger scrolls sideways at widths from 993 to about 1,040,** by up to 51 pixels,
   which hides the end of its last column. It did so at 993 in 17 of the 24 games, so it doesn't
   take very long words. Nothing was cut off at 340, 390 or 1280.

## 2027-01-09, at 42f8dcb

**Two bugs found.** The released page was tried in Chromium alone, where the first review hadn't
looked. These showed nothing else:

- **Dates.** Midnight with the page or New game open, a change of time zone between games, and seven
  locales, some with other calendars or digits.
- **Controls.** Touch, a keyboard that composes words, and a double tap that lands on "End the game".
  Paging through 131 games and sorting a past ledger. Dark mode, forced colors and reduced motion.
- **An upgrade,** with a tab of the version from before the book still open on the same game.
- **The magpie's words** on bridges 1 to 365, which were read for misspellings.

### Bugs

1. **When the game can't be saved, a second tab writes over an entry in the toll book.**
   - Input: open `?bridge=9` in tab A and play ARE ACTS BIND GALS FETID. Open the page in tab B. Fill
     the site's localStorage from the console:
     `for (let n = 1 << 22, i = 0; n; ) try { localStorage["f" + i++] = "x".repeat(n) } catch { n >>= 1 }`.
     In A, play FLOUR FABLE FABRIC FAMINE GLOWED HUBBUB FEINTED GLUTTON GROOVED NEWSMEN HORIZON
     WATCHED LADYBUG KETCHUP MEW. The entry is stored: across, 20 crossings, 20 paid. A minute later,
     turn back in B, which still shows crossing 6. Reload A and open the book.
   - Right answer: that entry stands, with a best of 20 and a streak of 1. README.md says that an
     entry never changes, "whatever is reloaded or done in another tab", and that no entry is written
     over. The accepted limit is for two tabs that end a game within milliseconds.
   - What it did: the only entry is "Turned back", with 5 crossings and 0 paid. The win is gone from
     the disk, there's no best, and both streaks are 0. The tabs say "Your changes couldn't be saved
     on this device", but the book had been stored, and nothing says that its entry was replaced.
   - It also happens to two separate games, with localStorage full or turned off
     (`--disable-local-storage`). In a new browser, open the page in two tabs, get across in one, and
     then play RIVER in the other and turn back. The book should have both games, and has only the
     second, as a first try. It didn't happen with working storage, or in a tab opened after the win.
2. **Some ordinary endings of words that the troll takes are refused.** This one is small.
   - Input: as the first word on bridge 11, TINGED, MEDITATIONS or ELECTRONICS. On bridge 9,
     BETRAYALS or OPERATIVES.
   - Right answer: he takes them. How to play says "Plurals and endings count", and he takes TINGE,
     TINGES, MEDITATION, ELECTRONIC, BETRAYAL and OPERATIVE there.
   - What it did: "That isn't in the troll's dictionary." It also lacks DISCLOSURES, DISSES and
     DISSED, though it has the misspelling DISES. HEADQUARTERS, CHECKERED and PRESERVATIVE are
     missing outright.

### For the owner to decide

Both follow the stated rules, but cost a player his streak with no warning.

1. **Trying a bridge before its day loses that day.** On January 8, play ANI on bridge 11 and turn
   back. Win bridges 8, 9 and 10 on their days. At midnight on the 10th the streak drops from 3 to 0,
   and today's bridge isn't offered. Getting across two or more days early can't win the day either,
   by the rule. A friend's link or a small number typed into New game is enough. Should the page say
   that a bridge belongs to a day to come?
2. **New game doesn't say that starting the same bridge again is practice,** though a link does. On
   today's bridge, play ARE, open New game, which suggests that bridge, and choose Great Gruff. The
   question says only that the game will end. Getting across then wins no day and no best.
