# Reviews

## 2027-01-09, of e3f6f90

Two small bugs. I found no way to break the brief's three rules, and no panic.

### What I tried

I ran the built site in Chromium, and read the rules, their claims and the views.

- About 18,000 random steps, at three widths. After each I checked the slip against catalog.csv and
  what the page showed: named books, authors, series, filters, shelf order, hand-picked books,
  spares and the threshold, and now and then the card's copies and the copied text.
- Each of the 291 books as the only favorite, and looked up by its exact title. Some 40 odd
  searches.
- Double clicks, double taps and a held Enter on Read it, Pass and Not there, and double clicks on
  the chips.
- Two tabs, leaving and coming back, and storage that's full, blocked or corrupt.
- Printing to PDF, in both sizes of print, and with a toast, a tooltip or the catalog showing.

### Bugs

**1. A change of branch in another tab doesn't have the slip chosen afresh.**

- *Input.* Open the page at Central, and press Pass on A Thousand Ships. Open it in a second tab,
  and choose Orchard Hill there. Go back to the first tab, which now says Orchard Hill too. Read it
  or Not there in place of Pass gives the same slip.
- *Right answer.* README.md says that changing the branch has the slip chosen afresh, and that Here
  first fills it from this shelf before it turns to requests. Choosing Orchard Hill in the first tab
  does that: The Code of the Woosters, Killers of a Certain Age, The Witch's Heart and Ariadne are
  here, and the one request is the next volume, The Man Who Died Twice. It would also be right for
  the first tab to stay at Central.
- *What it did.* The Orchard Hill slip keeps the four books from Central's. Only two of its five are
  here. She's told to have The Bear and the Nightingale and Spinning Silver fetched from Central,
  while The Witch's Heart and Ariadne, which are on this shelf, have no number.

**2. A book that we hold isn't found if its initials are written the other way.**

- *Input.* Type "T.J. Klune" or "T. J. Klune", in a slot or in the catalog. Or type "AJ Fikry", or
  "The Storied Life of AJ Fikry".
- *Right answer.* The House in the Cerulean Sea, and The Storied Life of A. J. Fikry. These are
  ordinary ways to write those names, and a patron who says them aloud gives no hint of the dots.
  "JK Rowling" and "J.K. Rowling" both work.
- *What it did.* A slot says "Nothing matches. Try fewer words.", and the catalog "No results", so
  the librarian may tell her that we don't have the book. "Klune" or "Fikry" alone is enough to
  find it.

### For the owner to decide

1. **Should Enter take a sequel when the title that was typed is already named?** Name Dune as
   loved. To correct that, type "Dune" under Gave up on, and press Enter. Dune is disabled in the
   list, so Dune Messiah is recorded, and Dune stays loved. Entering The Thursday Murder Club in
   both Loved slots records book 2 as loved, and the slip offers book 3. The slot does show what was
   taken. For Circe, the page says "They've named that one already."
2. **Should a double click on Loved in the catalog count as two presses?** On the opening example,
   double-click Loved on The Likeness. Circe moves to Already read, The Likeness ends up under Also
   named, and one favorite is left. A double click on Read it, Pass or Not there counts once.
3. **Should a spare be marked "not on the slip now"?** README.md names this case. Put Uprooted and
   then Spinning Silver on the slip, press Under 300, put five more on it, and press Any. Spinning
   Silver is printed as a spare, while its chip says that it's not on the slip.
4. **Should a numbered dot open the numbered book?** With Piranesi as the only favorite, number 1 is
   Angels & Demons. The chart's dot 1 is The Da Vinci Code, the volume that was counted, and its
   card says "Left off".
5. **Is the large print slip right for her?** Its authors and notes are under 13 point, where large
   print books are usually 16 or more. Even so, the opening example takes two Letter sheets.
6. **Should missing copies be shared between tabs?** The branch is, but a copy that's marked missing
   in one tab is still offered in another.
7. **Will real histories ever be used?** README.md says that they're in the page, so the threshold
   only limits what's used and drawn. That harms nobody while they're made up.
8. **Should the page's description change as the masthead did?** site/index.html still promises
   "five more that are on the shelf", which is what a search engine or a shared link would show.

## 2027-01-09, a second review, of 38c1ad0

Three small bugs, none of them in the search, and no panic. The code hasn't changed since the review
above, so its two bugs and its questions are still open.

### What I tried

I ran the built site in Chromium, and looked where the review above didn't.

- Filling the slots by Tab, by a click elsewhere, by a double click and by a second or held Enter.
  Reaching a card and putting its book on the slip from the keyboard.
- The catalog's sorting, menus and search, with some 50 searches and in windows of 280 to 768 pixels
  in height.
- 612 patrons with three books and random filters, and 16,626 of their cards. I compared each card's
  figures and copies with its verdict, its spine and the slip, and the chart's numbers with the
  slip's. I also checked that every dot is in the frame, for each of the 291 books.
- The ticket's seven cases, on the drawn slip. Passing on each of the five and taking that back, and
  pressing Read it until nothing was left.
- Dark mode, on screen and printed to PDF, high contrast, a phone 320 pixels wide, a processor six
  times slower, and memory over 600 patrons.

### Bugs

**1. A title that's typed and left with Tab is ignored without a word, and the slip can offer it.**

- *Input.* Press Next patron. Type "Circe" and press Enter. Type "Ariadne" and press Tab, then type
  "Spinning Silver" and press Tab. Leaving the field with a click, as on Copy, does the same.
- *Right answer.* The two books are recorded, or else the page says that they aren't. SPEC.md says
  that the slip never includes a book she named. README.md tells the librarian only to "type part of
  each title", and nothing on the page says that Enter is needed.
- *What it did.* Also loved reads "Ariadne", and Gave up on reads "Spinning Silver". Beside them,
  the drawn and copied slips have Spinning Silver as number 4 and Ariadne as number 5. The only hint
  is that the two are still plain fields, with no cover. The proved rule isn't broken, since neither
  book was recorded.

**2. In a short window, the catalog shows no books.**

- *Input.* Open the page on a phone that's held sideways, with 800 by 280 pixels for the page. Press
  Catalog, and search for "piranesi".
- *Right answer.* Piranesi's row, with Loved and Gave up, even if the dialog has to scroll. The
  slots work at that size.
- *What it did.* It says "1–1 of 1" under an empty space. The list is 8 pixels high, the dialog
  doesn't scroll, and Loved can't be pressed. At 844 by 340, a third of one row shows. At 683 by
  325, which is a small laptop zoomed to 200%, no book shows until the list is scrolled, and then
  less than half of one.

**3. One author's name is printed in the wrong order.**

- *Input.* Name The Nightingale as the only favorite, at Central, and look at number 2.
- *Right answer.* The Mountains Sing, by Nguyễn Phan Quế Mai. That's her name as the book gives it,
  with the family name first, and README.md says that the books are real.
- *What it did.* The drawn and copied slips say "Phan Quế Mai Nguyễn". The shelf mark is right.

### For the owner to decide

1. **Should the key that names a book also remove it?** When the last empty slot is filled, the
   focus moves to that book's ×. On the opening example, remove Circe, type "Slow Horses", and press
   Enter twice. The slot is empty again, and Slow Horses is under Also named. A space does the same,
   even after a pick with the mouse. A held Enter is safe.
2. **Should a card explain firmness?** Name The Honourable Schoolboy as loved and Slow Horses as
   given up on, and open A Woman of No Importance. Its card says that it's "tied at least as firmly
   to the book they gave up on", above 19.6× for the favorite and 7.4× for the other. That follows
   README.md's rule, but the card never shows the figure that decided. Of the 972 cards that I saw
   with this verdict, 211 seemed to contradict it in this way. The rule is hard on a favorite that
   few people borrow: this patron loses four of her six read-alikes.
3. **Should two presses of Enter on Not there mark two copies?** On the opening example, that marks
   both the regular and the large print Spinning Silver, and the book leaves the slip. A double
   click marks one.
4. **Should the catalog open with the focus in Search?** It's on Done. Press Catalog and type "gone
   girl": nothing is searched for, and the space closes the catalog.
5. **Should a search forgive a little more?** "LeGuin", "Station 11", "Harry Potter 2" and "The Gone
   Girl" find nothing in the catalog. Nor does "LP MYS OSM", a shelf mark that the opening slip
   prints. Whoever fixes bug 2 of the review above could take these too.
