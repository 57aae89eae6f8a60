# Reviews

## 2027-01-09, of e3f6f90

Two small bugs. I found no way to break the brief's three rules, and no panic.

### What I tried

I ran the built site in Chromium, and read the rules, their claims and the views.

- About 18,000 random steps, at three widths. After each I checked the slip against catalog.csv and
  what the page showed: named books, authors, series, filters, shelf order, hand-picked books,
  spares and the threshold, and now and then the card's copies and the copied text.
- Each of the 291 books as the only favorite, and looked up by its exact title. Some 40 odd
  searches.
- Double clicks, double taps and a held Enter on Read it, Pass and Not there, and double clicks on
  the chips.
- Two tabs, leaving and coming back, and storage that's full, blocked or corrupt.
- Printing to PDF, in both sizes of print, and with a toast, a tooltip or the catalog showing.

### Bugs

**1. A change of branch in another tab doesn't have the slip chosen afresh.**

- *Input.* Open the page at Central, and press Pass on A Thousand Ships. Open it in a second tab,
  and choose Orchard Hill there. Go back to the first tab, which now says Orchard Hill too. Read it
  or Not there in place of Pass gives the same slip.
- *Right answer.* README.md says that changing the branch has the slip chosen afresh, and that Here
  first fills it from this shelf before it turns to requests. Choosing Orchard Hill in the first tab
  does that: The Code of the Woosters, Killers of a Certain Age, The Witch's Heart and Ariadne are
  here, and the one request is the next volume, The Man Who Died Twice. It would also be right for
  the first tab to stay at Central.
- *What it did.* The Orchard Hill slip keeps the four books from Central's. Only two of its five are
  here. She's told to have The Bear and the Nightingale and Spinning Silver fetched from Central,
  while The Witch's Heart and Ariadne, which are on this shelf, have no number.

**2. A book that we hold isn't found if its initials are written the other way.**

- *Input.* Type "T.J. Klune" or "T. J. Klune", in a slot or in the catalog. Or type "AJ Fikry", or
  "The Storied Life of AJ Fikry".
- *Right answer.* The House in the Cerulean Sea, and The Storied Life of A. J. Fikry. These are
  ordinary ways to write those names, and a patron who says them aloud gives no hint of the dots.
  "JK Rowling" and "J.K. Rowling" both work.
- *What it did.* A slot says "Nothing matches. Try fewer words.", and the catalog "No results", so
  the librarian may tell her that we don't have the book. "Klune" or "Fikry" alone is enough to
  find it.

### For the owner to decide

1. **Should Enter take a sequel when the title that was typed is already named?** Name Dune as
   loved. To correct that, type "Dune" under Gave up on, and press Enter. Dune is disabled in the
   list, so Dune Messiah is recorded, and Dune stays loved. Entering The Thursday Murder Club in
   both Loved slots records book 2 as loved, and the slip offers book 3. The slot does show what was
   taken. For Circe, the page says "They've named that one already."
2. **Should a double click on Loved in the catalog count as two presses?** On the opening example,
   double-click Loved on The Likeness. Circe moves to Already read, The Likeness ends up under Also
   named, and one favorite is left. A double click on Read it, Pass or Not there counts once.
3. **Should a spare be marked "not on the slip now"?** README.md names this case. Put Uprooted and
   then Spinning Silver on the slip, press Under 300, put five more on it, and press Any. Spinning
   Silver is printed as a spare, while its chip says that it's not on the slip.
4. **Should a numbered dot open the numbered book?** With Piranesi as the only favorite, number 1 is
   Angels & Demons. The chart's dot 1 is The Da Vinci Code, the volume that was counted, and its
   card says "Left off".
5. **Is the large print slip right for her?** Its authors and notes are under 13 point, where large
   print books are usually 16 or more. Even so, the opening example takes two Letter sheets.
6. **Should missing copies be shared between tabs?** The branch is, but a copy that's marked missing
   in one tab is still offered in another.
7. **Will real histories ever be used?** README.md says that they're in the page, so the threshold
   only limits what's used and drawn. That harms nobody while they're made up.
8. **Should the page's description change as the masthead did?** site/index.html still promises
   "five more that are on the shelf", which is what a search engine or a shared link would show.
