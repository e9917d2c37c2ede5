# Reviews

In the examples, brackets are round smeared ink, and a question mark is a blot. Each letter was made
in "Write a letter", and posted on 08 June.

## 2027-01-09, second review, at bdba715

This looked where the review below didn't: old saves, the focus, layout, other months and touch. The
code is the same, so that review's findings still stand. For a save, "made at" names the commit whose
built page made it, and the save was then opened in today's page.

### Bugs

**1. A save from the first version loses the clerk's R or pick, and the letter changes trays unseen.**

- Input, made at 9f88945: Kit Lowe, "5 Mill Rd", no zone. Press R, and then Enter. Returns has 1.
- Right answer: it's still returned. README.md says of a shift from before short forms, "A W or an R is
  kept". The same steps at ca53414 do keep it.
- What it did: Returns has 0, and the letter is in Heron as "Routed without asking". The next letter is
  on the desk, and nothing tells of the change.
- With A in place of R, for 5 Mill Lane, it moves from Wren to Heron in the same way. README.md says
  that such a letter "comes back to the desk".

**2. In a save from before short forms, a letter that was routed without asking changes trays unseen.**

- Input, made at ca53414: Mrs Pell, 7 Pear Row, zone 1, which went to Wren with no label. Press Enter.
- Right answer: it comes back to the desk, as README.md says of a letter "that may have a short form".
- What it did: the next letter is on the desk, Wren has 0, and the letter is in Gull, forwarded to
  9 Rope Walk. Gull is right by today's rules, but the clerk is never shown the change. Saves made at
  9f88945 and 48e1cda did the same with "H. Marsh, 26 Mill Lane".

**3. After a click on Undo, Enter takes back another answer, though the slip says "Next letter Enter".**

- Input: in a new bag 1, press B, Enter and R. Click Undo, which puts Arthur Bloom's letter back in
  Robin. Press Enter.
- Right answer: the next letter, as the slip and README.md's table of keys say.
- What it did: Edith Crane's letter comes out of Wren and back to the desk, and its answer is gone.
- Enter also fails to take the next letter after a click on "Zoom in", or after a look in a tray or the
  help, where it opens that dialog again. Browsers do give Enter to the last button used, but here the
  slip says otherwise.

**4. Streets cuts off the Route column in a window 1024 pixels wide.** It's minor, as the table scrolls.

- Input: open Streets at 1024 by 768, or at 390 by 800 as a phone.
- Right answer: each row's route shows. It's what the directory is for, and the last ticket had the same
  fault mended in Forwarding.
- What it did: at 1024 the heading is "Ro", and each route is one letter. At 390, no zone or route shows
  until the table is scrolled sideways. It overflows up to about 560 pixels, and from about 870 to 1160.

### For the owner to decide

1. **Searching Streets for an address points to the wrong carrier.** "5 Station Road" finds only
   "25–35 odd, Gull", and lights those doors, though number 5 is Lark's. "4 High Street" finds Robin and
   Lark, though it's Wren's. "17 High Street" and "Mill Rd" find nothing. It searches only the table's
   text, which may be all that was meant.
2. **A save that can't be read is replaced by bag 1, with no word.** This was seen with a save that was
   cut short, and one marked as a later version, as after a release is rolled back. The old text is put
   aside in the browser's storage, but the page has no way back to it.

### What was tried, and held

All of it was tried on the release build, in Chromium.

- 1,551 letters, answered at random on the pages built at 9f88945, 48e1cda, ca53414 and 3f09d87, and then
  opened today. All 417 from just before tray keys kept their trays and labels. Of the rest, all but
  seven kept them or came back to the desk. Those seven are bugs 1 and 2, and were the clerk's own letters.
- Each of the nine orders in all twelve months, with legible, blotted, missing and impossible days. In
  1,026 postmarks, no label or refusal was wrong.
- Some 4,300 random steps of keys, reloads and letters with odd text, such as stray brackets, Hebrew and
  half an emoji. Nothing panicked, and no reload changed the slip, the trays or the report.
- Forwarding at every fifth width from 320 to 1395, and sorted at every tenth. It never overflowed.
- A whole bag by touch on a phone, a double click or tap on "Finish the bag" at 26 sizes, dark mode,
  blocked storage, keys after a click on the map, and a French keyboard's shifted digits.

## 2027-01-09, at 3787d9a

### Bug

**1. Searching Forwarding for a date, as the table shows it, finds nothing.** It's minor, and no letter
is misrouted by it.

- Input: open Forwarding, and type "June" in "Search the orders".
- Right answer: the six orders that show June under From or Until, which are Tom Ashby's, Nora Finch's,
  Hugh Marsh's, Ava Quill's, May Okafor's and Sam Tully's. A search should find the words in its table,
  and every letter in a bag is posted in June.
- What it did: "No results", and the map says "No doors to show." So do "16 June", "30 September",
  "Finch June" and every other month in the table but May. Yet "Jun" finds all six, and "1962" and
  "06-16", which the table never shows, find orders too.

### For the owner to decide

README.md names each of these, so they aren't counted as bugs, but they could hurt a user.

1. **A smudge over a number's letter, comma or "No." loses the right door, and can misroute the letter
   with no warning.** "2[a] Church Street" or "2[,] Church Street", with no zone, is "Routed without
   asking: Heron", though "2a" is Wren's. W doesn't bring back number 2. "2[a] High Street", zone 1,
   asks for the number and has no true answer. "7[a] Pear Row" and "[No.] 7 Pear Row", zone 1, have
   "nowhere to deliver", because "Pear Row has only the numbers 1–12". README.md said that a correct
   door is proved to be found "whatever is smudged", which this review corrects.
2. **A mover whose name is written a little differently isn't forwarded, and no key can mend it.**
   "Ida Pell[.]", "I.Pell", "Ms Ida Pell" and "Ida Pel", at 7 Pear Row, zone 1, are routed without asking
   to Wren, her old route. The slip does mention her order. For the first two, W and 5 were tried, and
   don't reach Gull. "Ida Pell." with a legible full stop is forwarded.
3. **A label can come from a pure guess.** "????????", 7 Pear Row, zone 1, asks "Who is it for?", and A
   forwards it for Mrs Ida Pell, though nobody can read a blot. The same goes for a day of "??" on
   Hugh Marsh's mail. A name or a day that's left out is never asked for, to prevent just this.
4. **A move within one route loses its label to any smudge that leaves another candidate.** "[Leo]
   Varga, 6 Market Street" and "Leo Varga, [6] Market Street", zone 3, go to Robin unasked and with no
   label. Only the slip tells of the order.
5. **N discards the bag's letters, the clerk's own too,** with no question, and U doesn't bring them
   back. "Start again from bag 1" does ask.

### What was tried, and held

All but the bags were tried on the built page, in Chromium.

- 3,000 random letters, against a separate model of the directory, with a clerk who reads only the slip.
  They had smears in every field, short forms, wrong zones, days at the ends of orders, W and tray keys.
  No tray or label was wrong, and every question had just one true answer.
- Bags 61 to 699, with the tests' careful clerk, who got every letter right in at most two answers.
- Some 55 odd letters by hand: accents, an emoji, no-break spaces, 0, -1, a 14-digit number, missing
  fields, and names that fit two people.
- Double clicks at ten window sizes, a held Enter, Caps Lock, modifier keys, the number pad, keys behind
  dialogs, two tabs, full storage, undo across letters, a report of 57 letters, and a phone's width.
- Speed. A key takes about 0.1 s at most on the worst smudges, and 0.2 s with 20 such letters in the bag.

Saves from older versions were read about in the code and its tests, but not tried.
