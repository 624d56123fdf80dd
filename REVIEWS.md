# Reviews

## 2027-01-09, at b6d6303

**No bug found.** The built page was tried in Chromium, and in no other browser.

- **The rules.** 24 random games, with all three goats and on bridges from 1 to 99999, were compared
  with a separate model that reads each toll from its wording. Every bill, forecast, ledger line,
  cheapest word and magpie's price agreed. Plurals, endings and everyday words were sampled.
- **Links.** Broken escapes, stray parameters, fragments and odd digits; Back, Forward and reload;
  two links at once; and a link over a game under way, an ending and a book of 2,000 games.
- **Saving.** Storage that's refused, full or cleared, a book that won't open, a frozen tab, two
  tabs, a save with an unknown word, and a browser that's quit or killed.
- **Controls.** Double clicks, a held Enter, odd words and bridge numbers, three time zones, and the
  ledger at widths from 320 to 1280.

### For the owner to decide

These were all seen. None breaks a stated rule, but each could hurt a player. The worst is first.

1. **A browser that's killed loses recent crossings, and the page doesn't say so.** Open
   `?bridge=10`, play ACE ABLE AKIN BEAT BACON FACES FLAPS FARMS GRUBBY FIGHTS four seconds apart,
   kill the browser and reopen the page. It's at crossing 1 with a full purse, and not at 11. If the
   game had just got across, the book keeps its entry, but the page opens at crossing 1, marked
   Practice, so the result can't be copied. An ordinary quit loses nothing. Should a game outlast a
   crash, as the book does?
2. **While the book can't be read, a practice game is sent to friends as a first try.** Play ACE on
   bridge 10 and turn back. With IndexedDB refused, play the bridge again and copy the result. It
   says "First try", and the book later lists that game as Practice. The page does warn that the
   book can't be read. Should the result leave the words out then?
3. **A hint at the first crossing can be had without being counted.** On bridge 9, ask the magpie,
   who names ARE. Open `?bridge=9` before crossing, play ARE and get across. The book has a first
   try with 0 hints, and hints break ties for a best. The first word is free anyway, so it's worth
   little.
4. **A yes can be dropped without a word.** With a game under way, open `?bridge=10` in a second
   tab. Cross in the first tab, and then press "End the game" in the second. The question closes,
   the old game stays, and the link is gone from the address. Other dropped moves get a notice.
5. **New game replaces a save that this version can't play without asking,** if none of its words
   can be played, though a link does ask. With the saved words ZORBING ACTS, "Set out" erases them
   at once. A banner has warned that a move would.
6. **The ending's ledger scrolls sideways at widths from 993 to about 1,040,** by up to 51 pixels,
   which hides the end of its last column. It did so at 993 in 17 of the 24 games, so it doesn't
   take very long words. Nothing was cut off at 340, 390 or 1280.
