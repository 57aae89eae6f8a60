// A circulation desk's finder of read-alikes. The rules are in rules/, the made-up library is in
// sample/, the state is in desk.stet, and views/ draws it.
import icons { Icon }
import widgets/toasts { ToastList }
import widgets/tooltips { Tooltips }
import ./desk
import ./rules/book { Branch }
import ./rules/visit { Visit }
import ./sample/borrowers { made_up_histories, sample_library }
import ./views/book_card { BookCard }
import ./views/catalog_dialog { CatalogDialog }
import ./views/chart { Chart }
import ./views/colophon { Colophon }
import ./views/named_books { NamedBooks, focus_slot }
import ./views/narrowing { Narrowing }
import ./views/printer { Printer }
import ./views/remarks { Remarks }
import ./views/shelf { Shelf }
import ./views/welcome { Welcome }

// No part of the page goes around the threshold by making up the histories again for itself.
claim never uses made_up_histories except [sample_library]

// What a patron says is never sent anywhere.
claim never uses network

// Nothing is saved, except when the branch is chosen.
claim never uses Storage.set except [desk.move_to]

// No slip is printed or copied while a slot holds a book that's typed but not recorded.
claim before Window.print() { desk.first_unrecorded_slot returned none }
claim before Clipboard.write(_) { desk.first_unrecorded_slot returned none }

view Page() {
  var is_browsing = false

  <header class="masthead">
    <hgroup>
      <h1><Icon name={icons.library_big}/>"Read-Alikes on the Shelf"</h1>
      <p>"Two books they loved, one they gave up on, and five to read next."</p>
    </hgroup>
    <div class="row">
      <select aria-label="This branch" value={desk.needs.branch} on.change={desk.move_to(value)}>
        for branch in Branch.all {
          <option value={branch.name}>"{branch.label} Library"</option>
        }
      </select>
      <button class="browse" on.click={@is_browsing = true}>
        <Icon name={icons.book_open}/>"Catalog"
      </button>
      <button class="next" on.click={next_patron()}>
        <Icon name={icons.concierge_bell}/>"Next patron"
      </button>
    </div>
  </header>
  <main>
    <section class="sheet ask" aria-label="What the patron says">
      <NamedBooks/>
      <Remarks/>
      <Narrowing/>
    </section>
    <div class="printer"><Printer/></div>
    <div class="evidence">
      if desk.has_favorite { <Shelf/> } else { <Welcome/> }
      <div class="reasons">
        if desk.shown is some(book) { <BookCard book={book}/> }
        <Chart key={desk.turn} favorites={desk.findings.patron.loved}/>
      </div>
    </div>
    <Colophon/>
  </main>
  if @is_browsing { <CatalogDialog on.close={@is_browsing = false}/> }
  <ToastList/>
  <Tooltips/>
}

fn next_patron() {
  desk.begin(Visit())
  focus_slot(:first)
}
