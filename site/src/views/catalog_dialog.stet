// The whole catalog, for a patron who'd know the book if she saw it.
import fields
import icons { Icon }
import extra/data_table { DataTable, Query, column }
import widgets/dialog { Dialog }
import ../desk
import ../rules/book { Book }
import ../rules/lookup { look_up }
import ../rules/patron { Patron }
import ./book_card { open_card }
import ./cover { Cover }

data Row {
  id: Int,
  title: Text,
  author: Text,
  genre: Text,
  pages: Int,
  call_number: Text,
  // The table only finds words that are in a row. So a book that a slot would find is given the
  // very words that were typed, in this field that's searched but never drawn.
  found_by: Text,
}

Row is fields.Fields

fn row_of(book: Book, found_by: Str) -> Row {
  Row {
    id: book.id,
    title: book.title,
    author: book.byline,
    genre: book.genre.label,
    pages: book.pages,
    call_number: book.call_number,
    found_by,
  }
}

pub view CatalogDialog(on.close) {
  var query = Query {}
  live typed = @query.search
  live in_slot = Set.of(look_up(desk.library.books, @typed).map(book => book.id))
  live rows =
    desk.library.books.map(book => row_of(book, if @in_slot.has(book.id) { @typed } else { "" }))
  live columns = [
    column("title", "Title", width: 380, cell_class: "wrap", also_shows: ["author", "found_by"]),
    column("genre", "Genre", filter: true, cell_class: "wide-only"),
    column("pages", "Pages", cell_class: "wide-only", searchable: false),
    column("call_number", "Call number", cell_class: "wide-only"),
    column("said", "They say", has_data: false),
  ]
  live table = data_table.table(
    @rows,
    row => "{row.id}",
    @columns,
    @query,
    default_sort: "title",
    on.query: @query = value,
  )

  fn look_at(book: Book) {
    on.close()
    open_card(book)
  }

  <Dialog class="catalog" aria-labelledby="catalog-heading" on.close={on.close()}>
    <header>
      <div>
        <h2 id="catalog-heading">"The catalog"</h2>
        <p class="muted said" role="status">{summary(desk.findings.patron)}</p>
      </div>
      <button class="primary" on.click={on.close()}>"Done"</button>
    </header>
    <DataTable table={@table} label="Books" class="books">
      view cell(row, field) {
        book = desk.library.books[row.id]
        match field {
          "title" => <button
            class="plain book"
            aria-label="Card for {book.title}"
            on.click={look_at(book)}
          >
            <Cover book={book}/>
            <span><b>{book.title}</b><small>{book.byline}</small></span>
          </button>
          "said" => <Opinion book={book}/>
          else => "{@table.cell_text(row, field)}"
        }
      }
    </DataTable>
  </Dialog>
}

// The desk is hidden behind the dialog, so this says what's on it.
fn summary(patron: Patron) -> Text {
  loved = patron.loved.map(book => book.title).join(" and ")
  "Loved: {if loved.is_empty() { "nothing yet" } else { loved }} · Gave up on: {patron.gave_up?.title else "nothing yet"}"
}

view Opinion(book: Book) {
  live slot = desk.visit.slot_of(book)
  live is_loved = @slot is some(:first | :second)

  <span class="opinion">
    <button
      class="small love"
      aria-label="Loved {book.title}"
      aria-pressed={@is_loved}
      on.click={if @slot is some(slot) and @is_loved { desk.vacate(slot) } else { desk.love(book) }}
    >
      <Icon name={icons.heart}/>
      "Loved"
    </button>
    <button
      class="small drop"
      aria-label="Gave up on {book.title}"
      aria-pressed={@slot == :dropped}
      on.click={if @slot == :dropped { desk.vacate(:dropped) } else { desk.name(:dropped, book) }}
    >
      <Icon name={icons.book_x}/>
      "Gave up"
    </button>
  </span>
}
