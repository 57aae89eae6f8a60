// What else the patron has said: the earlier volumes that she has read, the books that she struck
// from the slip, those that have left their slots, and those that were picked by hand. The
// desk's missing copies come last.
import icons { Icon }
import ../desk
import ../explanations
import ../rules/book { Book }
import ../rules/visit { Remark }

pub view Remarks() {
  <div class="remarks" tabindex="-1">
    if desk.is_opening_example {
      <p class="line example">"This patron is an example. Press Next patron to name your own."</p>
    }
    for favorite in desk.findings.patron.loved { <EarlierVolumes favorite={favorite}/> }
    for remark in Remark.all {
      books = desk.visit.books_with(remark)
      if not books.is_empty() {
        <div class="line {remark.name}">
          <span class="muted">{remark.label}</span>
          for book in books {
            <Chip book={book} on.press={desk.take_back(book, remark)}/>
          }
        </div>
      }
    }
    if not desk.visit.hand_picked.is_empty() {
      <div class="line hand-picked">
        <span class="muted">"Hand-picked"</span>
        for book in reverse desk.visit.hand_picked {
          <Chip
            book={book}
            mark={if desk.findings.slip.has(book) { none } else { "not on the slip now" }}
            on.press={desk.release(book)}
          />
        }
      </div>
    }
    if not desk.needs.missing.is_empty() {
      <div class="line missing">
        <span class="muted">"Missing copies"</span>
        for mark in desk.needs.missing key mark {
          book = desk.library.books[mark.book]
          which = explanations.which_copy(mark.holding)
          <Chip
            book={book}
            mark={which}
            label="Clear the mark on {book.title}, {which}"
            on.press={desk.clear_mark(mark)}
          />
        }
      </div>
    }
  </div>
}

// The search doesn't guess that she has read the earlier volumes, so this prompts the question.
view EarlierVolumes(favorite: Book) {
  volume = favorite.volume else return
  earlier = desk.library.volumes_before(favorite).filter(book => desk.visit.can_ask_about(book))

  if earlier.is_empty() { return }

  <div class="line earlier">
    <span>
      <cite>{favorite.title}</cite>
      " is book {volume.number} of {volume.series}. Have they read"
    </span>
    for book in earlier {
      <label>
        <input
          type="checkbox"
          checked={desk.findings.patron.has_read(book)}
          on.change={desk.set_has_read(book, checked)}
        />
        "{book.title}?"
      </label>
    }
  </div>
}

view Chip(book: Book, mark: Text? = none, label: Text? = none, on.press) {
  <button
    class="small"
    aria-label={label else "Take back {book.title}"}
    aria-description={mark}
    on.click={on.press()}
  >
    <span>
      {book.title}
      if mark is some(words) { " " <small class="muted">{words}</small> }
    </span>
    <Icon name={icons.x}/>
  </button>
}
