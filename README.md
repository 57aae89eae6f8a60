# Read-Alikes on the Shelf

A finder for a library's circulation desk. A patron names two books she loved and one she gave up
on, and the page prints a slip of five more, each with its shelf mark and the favorite that led to
it. It looks for books that are borrowed with her favorites more often than their popularity would
predict, so a bestseller doesn't get on the slip just for being everywhere.

The 291 books are real, with approximate page counts, and only the first few volumes of a long
series. The three branches, their copies and the 12,000 borrowing histories are made up. There's no
server, and the only thing that's saved is which branch this is.

It's written in Stet, whose pages are experimental. It has only been tried in Chromium.

    stet run --watch                  # serves it at http://127.0.0.1:8080
    stet prove --thorough
    stet test --thorough --scripts
    stet release                      # writes the site to site/dist

## Using it

1. Press **Next patron**, and type part of each title or author, or pick from the **Catalog**. One
   favorite is enough to start. If a favorite is from the middle of a series, tick the earlier
   volumes that she has read.
2. Narrow by length, large print and what's on the shelf here. Large print enlarges the slip too.
3. **Read it** or **Pass** replaces one suggestion and keeps the other four. Changing a named book
   or a filter has the slip chosen afresh.
4. Click a spine on the shelf, a dot on the chart or a title to see why that book is or isn't on the
   slip, and the counts behind it. A book in reserve can be put on the slip from there.
5. **Print slip**, or **Copy** it as text.

## Its rules

1. A connection that fewer than 10 different borrowers support is never used or shown.
2. A series is offered only at the first volume she hasn't read.
3. The slip never has a book she named, or two by the same author.

The brief leaves some things open, and this is how they were decided.

- **Only what she says counts as read.** Loving book 3 doesn't imply book 1, so she's offered book 1
  until she says otherwise. If the right volume is out, or she passes on it, the series isn't
  offered. Nor is a series of which she gave up on any volume.
- **A connection to a later volume leads to the first unread one,** and the card says which volume
  was counted. Thin connections are never added together to reach the threshold.
- **A read-alike** shares at least 1.5 times the borrowers that popularity predicts.
- **The book she gave up on** pushes its own read-alikes down, and rules out any that are tied to it
  at least as firmly as to a favorite.
- **Varied** means that each favorite gets a suggestion if it can, and that each further book of the
  same genre or from the same favorite needs a better score.
- **Co-authors and pen names** count as the same author.
- **The slip may be short.** It says so, and isn't padded with weaker matches.
- **The threshold hides thin connections, and that's all.** The counts that are shown are exact, and
  the histories are in the page. Real histories would have to stay on a server.

## What's proved

These hold for any catalog, histories, patron and filters, whenever the search returns. Most are
claims on `search`, in site/src/rules/finder.stet.

- The histories give out a connection exactly when 10 or more different people borrowed both books,
  and its counts are the true ones. They're private to histories.stet, so the search can learn about
  a pair of books in no other way. Every suggestion and every dot for the chart rests on such a
  connection.
- A suggestion from a series is a volume that she hasn't read, and she has read all before it.
- No suggestion is a book that she loved, gave up on, has read or passed on. No two share an author,
  and there are at most five.
- Each suggestion is credited to one of her favorites, which shares at least 1.5 times the predicted
  borrowers with that book or with another volume of its series.
- Each suggestion is of the length asked for, and a single copy of it meets both the large print and
  the on-the-shelf filters.
- Every book that she hasn't named, that her place in its series allows, and that a
  favorite has such a connection to, is found as a read-alike. The slip is short only if each
  read-alike left over is ruled out, or shares an author with a book on it.

## What's only tested

- The ranking, the variety, the order on the slip, and the effect of the book she gave up on,
  including which read-alikes it rules out.
- That a connection to a later volume is always followed back. The read-alikes are compared with a
  slow model, for generated patrons in the sample library.
- That the catalog is read correctly, with its series and pen names, and that what's said at the
  desk reaches the search.
- All that the page draws. Page tests read back the slip, the shelf, the card and the chart, and
  compare the figures with their own counts of the histories.

## Where things are

In site/src, rules/ has the search, with no page in it. sample/ has the catalog and makes up the
histories. desk.stet is the state, and views/ draws it.

The page uses Stet's look, icons, combobox, dialog, tabs, toasts, tooltips and data table. Three
parts that might have fitted were left out:

- MultiSelect, since each of the three books has a role of its own, and the chips for struck books
  are never typed in.
- The range slider, since three named lengths are quicker to ask about at a desk.
- extra/sortable, since the slip is in order of shelf mark.

The shelf and the chart are drawn by hand, as Stet has no part for either.
