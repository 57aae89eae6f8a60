# Read-Alikes on the Shelf

This page helps a librarian at the circulation desk to suggest what to read next. A patron names two
books she loved, her *favorites*, and one she gave up on. The page prints a *slip* of five more,
each with its shelf mark and the favorite that led to it. It looks for books that are borrowed with
her favorites more often than their popularity would predict, so a bestseller doesn't get on the
slip just for being everywhere.

To start it, run this, and open http://127.0.0.1:8080.

    stet run --watch

The 291 books are real, with approximate page counts, and only the first few volumes of a long
series. The three branches, their copies and the 12,000 borrowing histories are made up. There's no
server. The page is written in Stet, whose pages are experimental, and has only been tried in
Chromium.

## Serving a patron

The page opens at Central Library, with an example patron. To serve your own, do this.

1. Press **Next patron**. That empties the three *slots*, where her books are named.
2. Type `hail mary` under **Loved**, `dead lions` under **Also loved** and `dune` under **Gave up
   on**, and press Enter after each.
3. Dead Lions is the second of a series, so the page asks about the first. She has read it, so tick
   **Slow Horses?**
4. She wants a book of middling length, so press **300 to 449**.
5. She has already read Tinker Tailor Soldier Spy, so press **Read it** beside that. Kitchen
   Confidential replaces it, and the other four stay.
6. Press **Print slip**, or press **Copy** to get this text.

```text
Your next reads, from Central Library

1. The Spy and the Traitor, by Ben Macintyre
   327.12 MAC · On the shelf
   Because you loved Dead Lions

2. Kitchen Confidential, by Anthony Bourdain
   BIO BOU · On the shelf
   Because you loved Dead Lions

3. The Day of the Jackal, by Frederick Forsyth
   LP MYS FOR · On the shelf
   Because you loved Dead Lions

4. The Left Hand of Darkness, by Ursula K. Le Guin
   LP SFF LEG · On the shelf
   Because you loved Project Hail Mary

5. Real Tigers, by Mick Herron
   MYS HER · On the shelf
   Next for you: Slough House, book 3
   Because you loved Dead Lions

Or try, on the shelf today

The Thursday Murder Club, by Richard Osman
   MYS OSM · On the shelf
   Start here: Thursday Murder Club, book 1
   Because you loved Dead Lions

Rivers of London, by Ben Aaronovitch
   SFF AAR · On the shelf
   Start here: Rivers of London, book 1
   Because you loved Dead Lions
```

The five numbered books are the *suggestions*, and the two after them are *spares*. "LP" means large
print. Click a title, a spine on the drawn shelf or a dot on the chart to open that book's *card*,
which says why it is or isn't on the slip, and gives the counts behind that.

## What's proved, and what's only tested

**The search is proved** for any catalog, histories, patron and settings, whenever it returns.

- It never uses a pair of books that fewer than 10 people borrowed.
- It never offers a book that she named, the wrong volume of a series, or two books by one author.
- It only sends her to a copy of the length and print that she asked for, and never to one that's
  marked missing.
- It leaves the slip short only when no other book could go on it.

**Which of the allowed books are best is only tested.** Tests compare the search with a slow model
that shares none of its code, and the scores mostly have just fixed examples.

**The page around the search is only tested,** apart from its limits on printing, saving and
sending. Tests check that each control records the right thing, that the settings reach the search,
and that all that's drawn, printed and copied shows what it found. Random visits are held to the
model after each press. Reading the catalog is only tested too, so the proofs believe what it says
of authors and volumes.

The fine print is at the end of each subject below.

## Rules that always hold

These rules use a few more words.

- A *connection* joins two books that the same people borrowed. A *read-alike* is a book that a
  favorite's connections lead to.
- The *filters* are the length, large print and where the books may be. The last starts as **Here
  first**, which fills the slip from this branch's shelf before it looks elsewhere.
- When a press replaces one suggestion, the others are *kept*. **Read it** and **Pass** do that, and
  so does **Not there**, which marks the copy as *missing*.
- A read-alike *fits* if it's of the length asked for, it has a copy that meets the other filters
  and isn't missing, and the book she gave up on doesn't rule it out.
- A book is *here* if such a copy is on this branch's shelf. Any other suggestion is a *request*.
  That's a *fetch* if the copy is on another branch's shelf, and otherwise a *hold*.
- A *next volume* is the first unread volume of a favorite's series.
- A *hand-picked* book is one that the librarian put on the slip from its card.

1. A connection that fewer than 10 different borrowers support is never used or shown.
2. A series is offered only at the first volume she hasn't read, even as a spare.
3. The slip, spares included, never has a book she named, or two by the same author.
4. Under Here first, a book that's here and fits is never left off for a request, unless that is
   hand-picked, a next volume, or kept by Read it, Pass or Not there.
5. No slip sends her to a copy that's marked missing, and a request always has a copy in the print
   that she needs.
6. Spares never change which books are numbered, or their order.
7. A spare is always here, in the length and print that she asked for.
8. Print slip and Copy never give a slip while a slot holds a book that's typed but not recorded.
9. The same patron, presses and branch give the same slip, whichever tab chose the branch.
10. Picking by hand gets no book past these rules or a filter, whatever is said afterwards.
11. A hand-picked book that still fits leaves the slip only when the librarian takes it off, or for
    a newer one.

## The other rules

### Naming a book

One favorite is enough to start. Type part of a title or an author in a slot, or pick the book from
the **Catalog**.

- Each typed word has to begin a word of the title, the author or the series. Initials match with or
  without their dots and spaces, and a surname of two words also matches when it's run together.
  Books that need such respacing are listed last, unless it only closes up the dots in an author's
  name, as "JK Rowling" does.
- The catalog finds all that a slot would, and also any book whose row has the words, as in a call
  number or part of a name.
- Enter records the first book in the slot's list, or the one that the arrow keys have moved to, and
  goes to the first empty slot.
- Tab records the same book, and goes on to the next empty slot, coming round to the first if need
  be. With no such book or no such slot, it moves on as usual.
- If the first book in the list is already in a slot, neither key records anything, and the slot
  says "They've named that one already." A click or the arrow keys can still pick the others.
- Leaving the field any other way, even by Shift+Tab, records nothing. Nor does either key once
  Escape has closed the list. The text stays, and the slot says "Not recorded yet." Filling the slot
  from the catalog clears its text.
- Until such text is recorded or cleared, Print slip and Copy refuse, say why, and put the cursor in
  the first such slot, with its list open. Text that matches nothing, or whose first book is already
  in a slot, blocks nothing.

All this is only tested, but for one proof: the page prints or copies only after it has looked for
an unrecorded book and found none.

### What she has said

A *remark* is anything that she has said of a book outside the slots. Remarks are listed under
**Already read**, **Passed on**, **Also gave up on** and **Also named**. Pressing a book there
*takes back* the remark. There's no other undo.

- The latest word on a book stands until it's taken back, and any such book counts as named.
- A favorite that makes way for another moves to Already read.
- A favorite that's removed from its slot, by × or by a second press in the catalog, may have been a
  wrong pick. So it moves to Also named, where it doesn't count as read.
- A book that she gave up on moves to Also gave up on, whether it makes way or is removed. There it
  still closes its series, but no longer counts against other books.

It's proved that naming, removing or ticking a book records that and doesn't change whether she has
read, passed on or given up on any other. During a visit, a book is forgotten only when its remark
is taken back, and the search is told just what's recorded. The rest is only tested.

### Series and authors

- A series is what the catalog numbers. A book that it lists alone, such as *The Code of the
  Woosters*, may be offered to anyone.
- Only what she says counts as read. Loving book 3 doesn't imply book 1, so she's offered book 1
  until that's ticked. She's asked about an earlier volume only if she has said nothing of it but
  that she read it.
- If the right volume doesn't fit, or she passes on it, the series isn't offered. Nor is a series of
  which she gave up on any volume.
- A next volume has to be a read-alike that fits, like any other book. It may be of either
  favorite's series, whichever one led to it, and it may be book 1.
- Co-authors and pen names count as the same author, so a *joint* book shares an author with the
  books of each of its writers.

Rules 2 and 3 are proved, and so is never offering a series that she gave up on.

### Read-alikes

- A read-alike shares with a favorite at least 1.5 times the borrowers that popularity predicts.
- A connection to a later volume leads to the first unread one, and the card says which volume was
  counted. That's the earliest that passes the same test, of those that she hasn't named.
- The connection that's counted is the book's *tie*. Its *firmness* is (shared + 6) /
  (predicted + 6), so that small numbers count for less.
- A book's *score* grows with the firmness of its ties. It's credited to the favorite with the
  firmest, to within rounding.
- The book she gave up on lowers the scores of its own read-alikes. It *rules out* any of them that
  are tied to it at least as firmly as to each favorite.

It's proved that, of the books that she may be offered, the search finds exactly these read-alikes
and rules out exactly these. The book that's picked for the chart's caption, as "no read-alike", is
none of them. The scores, which of two favorites gets the credit, and that the chart passes in all
the read-alikes are only tested.

### Privacy

- A *thin* connection is one with fewer than 10 borrowers. Thin connections are never added together
  to reach 10.
- Hiding them is all that the threshold does. The counts that are shown are exact, and the histories
  are in the page's files. Real histories would have to stay on a server.
- The only thing that's saved is which branch this is.

It's proved that every suggestion, spare, figure in a card's rows and dot on the chart rests on a
connection that isn't thin, with its true counts, and that only a thin one's row is withheld. Two
libraries that differ in their thin connections, but in no other count, give the same answers. That
assumes that no code can see inside a Map's hash table. The compiler checks that the page never uses
the network, saves only when a branch is chosen, and makes up the raw histories only to build the
library. What it saves, and rule 9, are only tested.

### Choosing the five

Large print enlarges the slip too. **Here only** offers just the books that are here, and **Any
branch** pays no heed to where a book is. Each patron starts with Here first, under which the same
books fit as under Any branch.

Hand-picked books get their places first, wherever they are. Under Here first, the other places go
in three *steps*. Under the other two settings, every book is in step 1.

1. Books that are here go first, along with next volumes.
2. Fetches go next.
3. Holds go last.

- Within a step, the slip is varied. Each favorite gets a suggestion if it can, even if the best
  book has to give way, and each further book of the same genre or from the same favorite needs a
  better score.
- Kept books, hand-picked books and earlier steps all come before variety. So a favorite may go
  without, and no book gives way for a later step's sake.
- The slip may be short. It says so, and isn't padded with weaker matches. A joint book needn't give
  way to fill it, so there can be four suggestions where five were possible.
- The suggestions are in order of shelf mark. A slip with a request has two parts, "On the shelf
  today" and then "Ask at the desk", each in that order.
- A card says that its book was left off for ones that she can have sooner if, hand-picked books
  aside, all that stand in its way are of an earlier step, and one of them really is sooner. A fetch
  that lost to another fetch is just "a good runner-up".

It's proved that there are at most five suggestions, that each fits and names its soonest copy, and
that no book is left off for one of a later step, with rule 4's exceptions. So is giving each
favorite a suggestion, as far as authors and the books that come before variety allow. The genres,
the order of shelf mark, the headings and the card's reasons are only tested.

### Replacing a suggestion

- Read it, Pass and Not there keep the other four before all else.
- Not there marks only the copy that the slip named, which no branch then offers in any way. Copies
  in the same print on the same shelf share a mark. Marks outlast Next patron and a change of
  branch, but not a reload. Pressing one under **Missing copies** clears it.
- After Not there, the book keeps its place if another copy here will do, or if it's hand-picked and
  still fits. Otherwise it competes for that place like any other, and may win it as a request.
- To choose the slip *afresh* is to keep nothing but the hand-picked books. That happens when a
  named book, a tick, a filter or the branch changes, and when a mark is cleared.
- Taking back a remark keeps the books that were being kept. But the slip is chosen afresh if that
  brings back a hand-picked book, or one of an earlier step than a request that was on the slip. A
  book is brought back if it fits now and didn't before.

Rule 5 is proved, and this list is only tested.

### Hand-picked books

If the shelf calls a book "also here" or "to request", its card has **Put it on the slip**. Books
that are put there are listed under **Hand-picked**, with a mark on any that's not on the slip now.
The other books are *ordinary*.

- A hand-picked book is on the slip whenever it fits. While it doesn't, it's off, and still
  hand-picked. If more than five fit, or two share an author, the newer go first.
- Just after Read it, Pass or Not there, one that's waiting can only have the place that was
  emptied. If it shares an author with one of the other four, it waits for the next change.
- Pressing one in its list makes it ordinary again, and has the slip chosen afresh. It also stops
  being hand-picked when she names it in any way, when it gives way to a book that's put on the
  slip, and at Next patron.

To make room for a book that's put on the slip, any by the same author gives way. If the slip is
still full, the first of these rules that applies decides.

1. The last chosen hold of step 3 goes, or else the last fetch of step 2, even if it's a favorite's
   only suggestion.
2. The last chosen ordinary book goes, but not a favorite's only suggestion while another ordinary
   book could. The new book counts for its own favorite.
3. If all five are hand-picked, the oldest goes.

That may let in a hand-picked book that was waiting, as when a joint book goes, and then another
ordinary book gives way in the same manner. If it lets in a book of an earlier step than a request
that would have stayed, the request gives way too, as rule 4 demands.

It's proved that a hand-picked book that fits is on the slip unless it has to wait as described, and
that during a visit it stays hand-picked but for the reasons above. In making room, it's proved that
no more ordinary books go than have to, that later steps go first, and that a favorite loses its
only suggestion only where these rules allow. That it's the last chosen or the oldest that goes, and
that the next slip has those that stay, are only tested.

### Spares

- Up to two spares follow the numbered books, in order of shelf mark, under "Or try, on the shelf
  today". They're never kept, and are worked out again after every change.
- They're the books with the best scores of those that fit and are here, whatever their genre or
  favorite. Of two with the same score, the earlier in the catalog is preferred.
- A spare shares no author with a numbered book or with the other spare. The best book that's left
  comes first, even if it's a joint one that leaves no second. A short slip has no spares, since any
  book that could be one has a number.
- A spare is "also here" on the drawn shelf, and always has a spine there. If the shelf is full, a
  stronger book makes room.
- Outside rule 3, "on the slip" means numbered. The limit of five, the count beside Print slip, the
  words about a short slip and the two parts' headings all leave out the spares. A spare doesn't
  keep another of its author's books from being a runner-up.
- A hand-picked book that's waiting for a place may be a spare, by its score alone.

It's proved that the search keeps rules 6 and 7, and gives at most two spares, which score best of
the books that the rule about authors leaves. Which wins on equal scores, their order, their spines
and that they're never kept are only tested.

## Known limits

- Misspellings, extra words ("The Gone Girl") and other ways of writing a title ("Station 11") may
  find nothing. The catalog doesn't find a shelf mark that's typed with its "LP".
- When Enter or a click fills the last empty slot, the focus goes to that book's ×, so a second
  Enter or a space removes it.
- The catalog opens with the focus on Done, so click Search before typing. Its rows and controls are
  tested in windows down to 280 pixels high.
- A double click on Loved or Gave up in the catalog counts as two presses. Two presses of Enter on
  Not there can mark two copies.
- A copy that's marked missing in one tab is still offered in another.
- A spare that's hand-picked is marked "not on the slip now", though it's printed.
- A numbered dot on the chart opens the volume that was counted, which may not be the numbered one.
- A card doesn't show firmness, so its figures can seem to contradict "tied at least as firmly".
- A printed slip may run to a second sheet. In large print, its authors and notes are under 13
  point.
- The browser's own Print command doesn't wait for a book that's typed but not recorded.
- Nguyễn Phan Quế Mai's name is printed with the family name last.

## Changing the page

    stet prove --thorough             # proves the claims
    stet test --thorough --scripts    # runs the tests
    stet release                      # writes the site to site/dist

The code is in site/src, where desk.stet is the state, views/ draws it, and sample/ has the catalog
and makes up the histories. The search is in rules/, which has no page in it. Start there with
`search` in finder.stet, which carries most of the claims. Each file's first lines say what it's
for.

The spec functions, as in read_alikes.stet and fitting.stet, and the slow model in model.tests look
like copies of the code that they check. Keep them apart from it, with their own numbers, so that
one mistake can't change both. The tests share their helpers through steps.tests and
rules/fixtures.tests.

The page uses Stet's look, icons, combobox, dialog, tabs, toasts, tooltips and data table. A slot
has the combobox's list under a field of its own, since Tab has to know which book is highlighted.
The shelf and the chart are drawn by hand, as Stet has no part for either. Three parts that might
have fitted aren't used.

- MultiSelect isn't, since each of the three books has a role of its own, and remarks are never
  typed in.
- The range slider isn't, since three named lengths are quicker to ask about at a desk.
- extra/sortable isn't, since the slip is in order of shelf mark.
