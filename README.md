# Read-Alikes on the Shelf

A finder for a library's circulation desk. A patron names two books she loved and one she gave up
on, and the page prints a slip of five more, each with its shelf mark and the favorite that led to
it. It looks for books that are borrowed with her favorites more often than their popularity would
predict, so a bestseller doesn't get on the slip just for being everywhere.

The 291 books are real, with approximate page counts, and only the first few volumes of a long
series. The three branches, their copies and the 12,000 borrowing histories are made up. There's no
server, and the only thing that's saved is which branch this is.

It's written in Stet, whose pages are experimental. It has only been tried in Chromium.

    stet run --watch                  # serves it at http://127.0.0.1:8080
    stet prove --thorough
    stet test --thorough --scripts
    stet release                      # writes the site to site/dist

## Using it

1. Press **Next patron**, and type part of each title or author, or pick from the **Catalog**. One
   favorite is enough to start. If a favorite is from the middle of a series, tick the earlier
   volumes that she has read.
2. Narrow by length and large print, which enlarges the slip too. **Here only** offers just what's
   on this branch's shelf, and **Any branch** pays no heed to where a book is. Each patron starts
   with **Here first**, which fills the slip from this shelf before it turns to requests.
3. **Read it** or **Pass** replaces one suggestion and keeps the other four. So does **Not there**,
   which marks a copy as missing. Changing a named book, a tick, a filter or the branch has the slip
   chosen afresh, around any hand-picked books. So does pressing a copy under **Missing copies**,
   which clears its mark.
4. Click a spine on the shelf, a dot on the chart or a title to see why that book is or isn't on the
   slip, and the counts behind it. For a book that's "also here" or "to request", **Put it on the
   slip** makes it *hand-picked*.
   Those are listed under **Hand-picked**, with a mark on any that's not on the slip now. Press one
   there to make it an ordinary read-alike again, and have the slip chosen afresh around the others.
5. **Print slip**, or **Copy** it as text. A slip with a request has two parts, "On the shelf today"
   and then "Ask at the desk", each in order of shelf mark. After its numbered books come up to two
   *spares*, also in that order, under "Or try, on the shelf today".

A *request* is a suggestion whose copy isn't on this branch's shelf: a *fetch* from another
branch's, or else a *hold*. A *next volume* is the first unread volume of a favorite's series.

The spares are the read-alikes with the best scores of those that are "also here", whatever their
genre or favorite. They're never kept, and are worked out again after every change. The limit of
five, the count beside Print slip, the words about a short slip and the two other headings go by the
numbered books alone.

### Naming a book

- Enter records the first book in the slot's list, or the one that the arrow keys have moved to.
- Tab records the book that Enter would, and goes on to the next empty slot, coming round to the
  first if need be. With no such book or no such slot, it moves on as usual.
- If the first book in the list is already in a slot, neither key records anything, and the slot
  says "They've named that one already." The others can still be picked, by a click or by the arrow
  keys.
- Leaving the field any other way, even by Shift+Tab, records nothing. Nor does either key once
  Escape has closed the list. The text stays, and the slot says "Not recorded yet." Until that's
  recorded or cleared, **Print slip** and **Copy** refuse, say why, and put the cursor in the first
  such slot, with its list open. Filling the slot from the catalog clears its text.
- Text that matches nothing, or whose first book is already in a slot, blocks nothing.
- Each typed word has to begin a word of the title, the author or the series. Initials match with or
  without their dots and spaces, and a surname of two words also matches when it's run together.
  Books that need such respacing are listed last.
- The catalog finds all that a slot would, and also any book whose row has the words, as in a call
  number or part of a name.

## Its rules

1. A connection that fewer than 10 different borrowers support is never used or shown.
2. A series is offered only at the first volume she hasn't read.
3. The slip never has a book she named, or two by the same author.
4. Under Here first, a book that's here and fits is never left off for a request, unless that is
   hand-picked, a next volume, or kept by Read it, Pass or Not there.
5. No slip sends her to a copy that's marked missing, and a request always has a copy in the print
   that she needs.
6. Spares never change which books are numbered, or their order.
7. A spare has a copy on this branch's shelf that isn't marked missing, in the length and print that
   she asked for.
8. Print slip and Copy never give a slip while a slot holds a book that's typed but not recorded.
9. The same patron, presses and branch give the same slip, whichever tab chose the branch.

Rules 1 to 3 hold for the whole slip, spares included.

Picking by hand gets no book past these or a filter, whatever is said afterwards. A hand-picked book
that still fits leaves the slip only when the librarian takes it off, or for a newer one.

Under Here first, the same books fit as under Any branch, and the places go in four steps:

1. Hand-picked books, wherever they are.
2. Books that are here, and next volumes.
3. Fetches.
4. Holds.

The brief and the tickets leave some things open, and this is how they were decided.

- **A series is what the catalog numbers.** A book that it lists alone, such as *The Code of the
  Woosters*, may be offered to anyone.
- **Only what she says counts as read.** Loving book 3 doesn't imply book 1, so she's offered book 1
  until she says otherwise. If the right volume doesn't fit, or she passes on it, the series
  isn't offered. Nor is a series of which she gave up on any volume.
- **The latest word on a book stands,** until it's taken back. A book that makes way for another is
  still one that she named. A favorite moves to **Already read**. One that she gave up on moves to
  **Also gave up on**, where it still closes its series, but no longer counts against other books.
- **A book that's removed from its slot stays off the slip,** whether by × or by a second press in
  the catalog. One that she gave up on moves to **Also gave up on**. A favorite may have been a
  wrong pick, so it moves to **Also named**, where it doesn't count as read. To take a book back
  altogether, press it there. There's no undo.
- **She's asked about an earlier volume** only if she has said nothing of it but that she read it.
- **A connection to a later volume leads to the first unread one,** and the card says which volume
  was counted. Thin connections are never added together to reach the threshold.
- **A read-alike** shares at least 1.5 times the borrowers that popularity predicts.
- **A tie's firmness** is (shared + 6) / (predicted + 6), so that small numbers count for less. For
  a series, the tie is to the earliest volume that's a read-alike, of those that she hasn't named. A
  suggestion is credited to the favorite with the firmest tie, to within rounding.
- **The book she gave up on** pushes its own read-alikes down, and rules out any that are tied to it
  at least as firmly as to each favorite.
- **Varied** means that each favorite gets a suggestion if it can, even if the best book has to give
  way, and that each further book of the same genre or from the same favorite needs a better score.
  Books that the librarian keeps or puts on the slip come before that. Under Here first it only
  works within a step, so a favorite may go without, and no book gives way for a later step's sake.
- **A next volume** has to be a read-alike that fits, like any other book. It may be of either
  favorite's series, whichever gets the credit, and it may be book 1.
- **A hand-picked book is on the slip whenever it fits,** which means that the search could offer
  it. While it doesn't, it's off, and still hand-picked. If more than five fit, or two share an
  author, the newer go first. It stops being hand-picked when it's pressed in its line, when she
  names it in any way, when it gives way to a book that's put on the slip, and at **Next patron**.
- **To make room for a book that's put on the slip,** one by the same author gives way first.
  Under Here first, next is the last chosen hold, or else fetch, of steps 3 and 4, even a favorite's
  only suggestion. Otherwise it's the last chosen of those that aren't hand-picked, sparing a
  favorite's only suggestion while another of those could go. The new book counts for its own
  favorite. If all five are hand-picked, the oldest goes. If that lets in a hand-picked book that
  was waiting, as when a joint book goes, another of the ordinary books gives way by the same rule.
  If it lets in a book of an earlier step than a request that would have stayed, the request gives
  way too, as rule 4 demands.
- **Read it, Pass and Not there keep the other four before all else,** so a hand-picked book can
  only have the place that they empty. If it shares an author with one of the four, it waits for the
  next change.
- **Taking back a remark** keeps the books that were being kept. But the slip is chosen afresh if
  that brings back a hand-picked book, or one of an earlier step than a request that was on the
  slip. A book is brought back if it fits now and didn't before.
- **Not there** marks the one copy that the slip named, which no branch then offers in any way. The
  book keeps its place if another copy here will do, or if it's hand-picked and still fits.
  Otherwise it competes for that place like any other, and may win it as a request. Marks outlast
  Next patron and a change of branch, but not a reload. Copies that the catalog can't tell apart,
  in the same print on the same shelf, share a mark.
- **A card says that its book was left off for ones that she can have sooner** if, hand-picked books
  aside, all that stand in its way are of an earlier step, and one of them really is sooner. A fetch
  that lost to another fetch is just a runner-up.
- **A spare shares no author** with a numbered book or with the other spare, as rule 3 demands, even
  though such a book is "also here". The best book that's left comes first, even if it's a joint one
  that leaves no second. Of two with the same score, the earlier in the catalog is preferred. So a
  short slip has no spares: any book that could be one has a number.
- **A spare always has a spine on the drawn shelf.** If that's full, a stronger book makes room.
- **Elsewhere, "on the slip" means numbered.** A spare doesn't keep another of its author's books
  from being a runner-up. A hand-picked book that's waiting for a place may be a spare, by its score
  alone, and is still marked "not on the slip now".
- **Co-authors and pen names** count as the same author. A joint book needn't give way to fill the
  slip, so there can be four suggestions where five were possible.
- **The slip may be short.** It says so, and isn't padded with weaker matches.
- **The threshold hides thin connections, and that's all.** The counts that are shown are exact, and
  the histories are in the page. Real histories would have to stay on a server.

## Known limits

- Misspellings, extra words ("The Gone Girl") and other ways of writing a title ("Station 11") may
  find nothing. The catalog doesn't find a shelf mark that's typed with its "LP".
- When Enter or a click fills the last empty slot, the focus goes to that book's ×, so a second
  Enter or a space removes it.
- The catalog opens with the focus on Done, so click Search before typing.
- A double click on Loved or Gave up in the catalog counts as two presses. Two presses of Enter on
  Not there can mark two copies.
- A copy that's marked missing in one tab is still offered in another.
- A spare that's hand-picked is marked "not on the slip now", though it's printed.
- A numbered dot on the chart opens the volume that was counted, which may not be the numbered one.
- A card doesn't show firmness, so its figures can seem to contradict "tied at least as firmly".
- A printed slip may run to a second sheet. In large print, its authors and notes are under 13
  point.
- The browser's own Print command doesn't wait for a book that's typed but not recorded.
- Nguyễn Phan Quế Mai's name is printed with the family name last.

## What's proved

These hold for any catalog, histories, patron, filters, missing copies and hand-picked books,
whenever the search returns. A *suggestion* is a numbered book, in either part of the slip. A book
*fits* if it's a read-alike that isn't ruled out, is of the length asked for, and has a copy that
would do: one that meets the other filters and isn't marked missing.

The proofs cover the search and the record of what she said, and, but for the rule on printing and
copying, stop short of the page. It's only tested that each control records the right thing, that
the filters, the branch and the missing copies reach the search, and that the drawn, printed and
copied slips show what it found, down to the shelf mark.

Most are claims on `search`, in site/src/rules/finder.stet. What they mean by a read-alike is in
read_alikes.stet, and rests on counts of the histories and not on the code that they judge.

**Privacy**

- The histories give out a connection exactly when 10 or more different people borrowed both books,
  and its counts are the true ones. Every suggestion, every figure in a card's rows and every dot
  for the chart rests on such a connection. A row is withheld only if its pair has fewer.
- A thin connection has no effect. Take two libraries with the same catalog, the same number of
  borrowers in all and of each book, and the same connections of 10 or more. They give the same
  slip and spares, the same read-alikes in the same order, the same rows and the same dots. This
  proof assumes Stet's model of Maps, in which no code can see a hash table.

**The slip**

- A suggestion from a series is a volume that she hasn't read, she has read all before it, and she
  hasn't given up on any.
- No suggestion is a book that she loved, gave up on, has read or passed on. No two share an author,
  and there are at most five.
- The read-alikes are exactly the books that she hasn't named, that her place in their series
  allows, and that a favorite is connected to by at least 1.5 times the predicted borrowers. That
  may be by way of another volume that she hasn't named. Each is credited to such a favorite, and
  each suggestion is one of them.
- The book she gave up on rules a book out exactly when that's one of its own read-alikes, and is
  tied to it at least as firmly as to each favorite. Such a book is never suggested.
- The book that's picked for the chart's caption, as "no read-alike", is none of the read-alikes.
  That the chart passes them all in is only tested.
- Each suggestion is of the length asked for. Its copy isn't marked missing, is in large print if
  she needs that, and under Here only is on this shelf.
- The slip is short only if every other book that fits shares an author with one that's on it.
- A slip with no kept or hand-picked book draws on both favorites, if each is credited with a book
  that fits and those two share no author.
- If one to four of the slip's books are kept or hand-picked, a favorite goes without only if each
  of its books that fits shares an author with one of those.
- Under Here first, those last two rules hold within each step, and the books of earlier steps count
  as kept. So a favorite that has only requests may go without.

**Requests** (finder.stet, visit.stet and slip.stet)

- A suggestion is a request only if no copy here would do, and a hold only if none on any shelf
  would. Requests come after the books that are here. The headings, and the order of shelf mark
  within each part, are only tested.
- Under Here first, a book that's here and fits is on the slip, unless its author's place or all
  five went to books that are here, hand-picked, next volumes, or kept by Read it, Pass or Not
  there. With the same exceptions, no next volume is left off for a request, and no fetch for a
  hold.
- It's only tested that the kept books are just those that stayed on the slip, and that a new
  filter, branch or named book ends the keeping.

**Spares** (finder.stet and visit.stet)

- The search chooses and orders the numbered books with no regard to spares. That the desk never
  asks it to keep a spare is only tested.
- A spare's copy is on this branch's shelf, isn't marked missing, and is of the length and print
  that she asked for.
- A spare is a read-alike that isn't ruled out, and rests on a connection of 10 or more. It's no
  book that she named, is the right volume of its series, and shares no author with a numbered book
  or the other spare.
- There are at most two, and none on a short slip. Any other read-alike that's here and fits shares
  an author with a numbered book, or has lost its author's place, or both places, to spares that
  score at least as well. Which wins a tie, and the order of shelf mark, are only tested.

**Hand-picked books** (visit.stet and slip.stet)

- One that fits is on the slip, unless newer ones have its author's place or all five. From Read
  it, Pass or Not there until the next change, the books that are being kept can stand in its way
  too.
- During a visit, a book stops being hand-picked only when she names it, when it's released, or
  when it's on the slip and another is put there that shares its author or finds all five places
  hand-picked. Naming or releasing it always ends that, and leaves the others in order. That it's
  the oldest of the five that goes, and that the rest then stay in order, is only tested.
- To make room for a book that's put on the slip, an ordinary book goes if it shares an author with
  a hand-picked one that has a place. Beyond those, no more go than have to, and later steps go
  first. That the next slip is made of those that stay is only tested.
- Making room leaves a favorite with nothing only by that rule about authors, or if its books were
  all requests of steps 3 and 4, or if each ordinary book that stays is another favorite's only one.

**From the desk to the search** (visit.stet)

- Naming, loving, removing or ticking a book records that, and doesn't change whether she has read,
  passed on or given up on any other. For Read it and Pass, the same is only tested.
- During a visit, a book that's recorded is forgotten only if the remark that it's listed under is
  taken back, and never straight from a slot.
- The search is told all that's recorded and nothing else, so the rules about named books and series
  hold for what's recorded.

**Printing and copying** (app.stet)

- The page never prints or copies anything unless, since the press, it has looked for a slot with an
  unrecorded book, and found none. That it finds every such slot is only tested.

The compiler also checks three limits on the whole page, in app.stet. It uses the network for
nothing, it writes to local storage only when a branch is chosen, and it makes up the raw histories
only to build the library, where the rest of its code can't read them. That doesn't hide them from
someone who has the page's files.

## What's only tested

- **Which favorite gets the credit** when both lead to a book. The search is compared with a slow
  model on that and on the rules above, for generated patrons in the sample library and in small
  crowded ones.
- **The scores and the order:** how far the book she gave up on pushes others down, the variety of
  genres, and which of a step's books are chosen. The model works out its own scores to check the
  spares. Otherwise these have only fixed examples.
- **The controls,** which favorite makes way for a third, that striking one suggestion keeps the
  other four, and whether a book stays after Not there. desk.tests plays random visits while keeping
  its own notes of what was said, picked by hand and marked missing. After each step it compares the
  slip with its parts, copies and spares, the shelf, the card's rows and the number of dots with the
  model.
- **Which book gives way** to one that's put on the slip, and that the slip is chosen afresh when
  taking back a remark brings back a hand-picked book, or one that belongs ahead of a request.
  giving_way.tests compares the first with the rule above, in small libraries with joint books.
- **All that the page draws,** including that no row, dot or spare's spine is missing, and the
  card's reason for leaving a book off. Page tests read these back, and compare the figures with
  their own counts of the histories. A run of random clicks in Chromium checks rules 1 to 3 by what
  the page shows.
- **The slots:** what Enter and Tab record, what a slot says, and where the cursor goes.
  named_books.tests fills and leaves them at random, and tries Copy after each move.
- **Finding a book** from what's typed, in a slot or in the catalog, and that the copied slip says
  what the drawn one does.
- **That the catalog's rows and controls can be reached** in windows down to 280 pixels high.
- **That the catalog is read correctly,** with its series and pen names. The proofs believe what it
  says of authors and volumes.
- **That the branch is all that's saved** when one is chosen, and that choosing it in another tab
  gives the same slip. two_tabs.tests compares the two after random presses.

## Where things are

In site/src, rules/ has the search, with no page in it. sample/ has the catalog and makes up the
histories. desk.stet is the state, and views/ draws it.

The page uses Stet's look, icons, combobox, dialog, tabs, toasts, tooltips and data table. A slot
has the combobox's list under a field of its own, since Tab has to know which book is highlighted.
Three parts that might have fitted were left out:

- MultiSelect, since each of the three books has a role of its own, and the chips for struck books
  are never typed in.
- The range slider, since three named lengths are quicker to ask about at a desk.
- extra/sortable, since the slip is in order of shelf mark.

The shelf and the chart are drawn by hand, as Stet has no part for either.
