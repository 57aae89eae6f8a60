// The read-alikes as books on a shelf, with the slip's five pulled out.
import icons { Icon }
import ../desk
import ../rules/histories { privacy_threshold }
import ../rules/shelving { Shelved, Standing, shelve }
import ./book_card { open_card }
import ./cover { shade_of }

pub view Shelf() {
  live shelved = shelve(desk.findings)
  live total = desk.findings.leads.size

  <section class="sheet shelf" aria-labelledby="shelf-heading">
    <header>
      <h2 id="shelf-heading">
        if @shelved.size < @total {
          "{@shelved.size} of {@total} read-alikes"
        } else {
          {@total.with_noun("read-alike", "read-alikes")}
        }
      </h2>
      <ul class="legend">
        for standing in Standing.all {
          count = @shelved.count(it => it.standing == standing)
          if count > 0 { <li class={standing.name}>"{count} {standing.label}"</li> }
        }
      </ul>
    </header>
    <div class="case">
      <div class="books">
        for item in @shelved key item.book.id { <Spine item={item}/> }
        if @shelved.is_empty() {
          <p class="bare">"The shelf is bare. Ask for another favorite."</p>
        }
      </div>
    </div>
    for favorite in desk.findings.patron.loved
        if desk.library.histories.connections(favorite.id).is_empty() {
      <p class="withheld">
        <Icon name={icons.lock}/>
        <span>
          <cite>{favorite.title}</cite>
          " has no connection with {privacy_threshold} or more borrowers, so it can't be used."
        </span>
      </p>
    }
  </section>
}

// A longer book has a thicker spine.
view Spine(item: Shelved) {
  book = item.book

  <button
    class="plain spine cloth {item.standing.name}"
    data-genre={book.genre}
    data-tip="{book.title}, by {book.byline}"
    style.--shade={shade_of(book)}
    style.--pages={book.pages}
    style.--stature={book.id * 7 % 5}
    aria-label="{book.title}, {item.standing.label}"
    aria-pressed={desk.shown?.id == book.id}
    on.click={open_card(book)}
  >
    if item.number is some(number) { <span class="pick-number">"{number}"</span> }
    <span class="title">{book.title}</span>
    <span class="sticker">
      for at, word in item.shelf_mark.words().list() key at { <span>{word.first_bytes(3)}</span> }
    </span>
  </button>
}
