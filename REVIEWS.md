# Reviews

In the examples, brackets are round smeared ink, and a question mark is a blot. Each letter was made
in "Write a letter", and posted on 08 June.

## 2027-01-09, at 3787d9a

### Bug

**1. Searching Forwarding for a date, as the table shows it, finds nothing.** It's minor, and no letter
is misrouted by it.

- Input: open Forwarding, and type "June" in "Search the orders".
- Right answer: the six orders that show June under From or Until, which are Tom Ashby's, Nora Finch's,
  Hugh Marsh's, Ava Quill's, May Okafor's and Sam Tully's. A search should find the words in its table,
  and every letter in a bag is posted in June.
- What it did: "No results", and the map says "No doors to show." So do "16 June", "30 September",
  "Finch June" and every other month in the table but May. Yet "Jun" finds all six, and "1962" and
  "06-16", which the table never shows, find orders too.

### For the owner to decide

README.md names each of these, so they aren't counted as bugs, but they could hurt a user.

1. **A smudge over a number's letter, comma or "No." loses the right door, and can misroute the letter
   with no warning.** "2[a] Church Street" or "2[,] Church Street", with no zone, is "Routed without
   asking: Heron", though "2a" is Wren's. W doesn't bring back number 2. "2[a] High Street", zone 1,
   asks for the number and has no true answer. "7[a] Pear Row" and "[No.] 7 Pear Row", zone 1, have
   "nowhere to deliver", because "Pear Row has only the numbers 1–12". README.md said that a correct
   door is proved to be found "whatever is smudged", which this review corrects.
2. **A mover whose name is written a little differently isn't forwarded, and no key can mend it.**
   "Ida Pell[.]", "I.Pell", "Ms Ida Pell" and "Ida Pel", at 7 Pear Row, zone 1, are routed without asking
   to Wren, her old route. The slip does mention her order. For the first two, W and 5 were tried, and
   don't reach Gull. "Ida Pell." with a legible full stop is forwarded.
3. **A label can come from a pure guess.** "????????", 7 Pear Row, zone 1, asks "Who is it for?", and A
   forwards it for Mrs Ida Pell, though nobody can read a blot. The same goes for a day of "??" on
   Hugh Marsh's mail. A name or a day that's left out is never asked for, to prevent just this.
4. **A move within one route loses its label to any smudge that leaves another candidate.** "[Leo]
   Varga, 6 Market Street" and "Leo Varga, [6] Market Street", zone 3, go to Robin unasked and with no
   label. Only the slip tells of the order.
5. **N discards the bag's letters, the clerk's own too,** with no question, and U doesn't bring them
   back. "Start again from bag 1" does ask.

### What was tried, and held

All but the bags were tried on the built page, in Chromium.

- 3,000 random letters, against a separate model of the directory, with a clerk who reads only the slip.
  They had smears in every field, short forms, wrong zones, days at the ends of orders, W and tray keys.
  No tray or label was wrong, and every question had just one true answer.
- Bags 61 to 699, with the tests' careful clerk, who got every letter right in at most two answers.
- Some 55 odd letters by hand: accents, an emoji, no-break spaces, 0, -1, a 14-digit number, missing
  fields, and names that fit two people.
- Double clicks at ten window sizes, a held Enter, Caps Lock, modifier keys, the number pad, keys behind
  dialogs, two tabs, full storage, undo across letters, a report of 57 letters, and a phone's width.
- Speed. A key takes about 0.1 s at most on the worst smudges, and 0.2 s with 20 such letters in the bag.

Saves from older versions were read about in the code and its tests, but not tried.
