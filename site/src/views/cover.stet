// A book's cover, drawn from its genre and its id. It's decoration, so the title is always beside
// it.
import ../rules/book { Book }

pub view Cover(book: Book) {
  <span
    class="cover cloth motif-{book.id % 4}"
    data-genre={book.genre}
    style.--shade={shade_of(book)}
    aria-hidden="true"
  >
    <span class="initial">{initial_of(book.title)}</span>
  </span>
}

// A number from 0 to 6, so that neighbors in one genre aren't bound in just the same cloth.
pub fn shade_of(book: Book) -> Int { book.id * 3 % 7 }

fn initial_of(title: Str) -> Text {
  rest = title.strip_prefix("The ") else title.strip_prefix("A ") else title
  rest.first_bytes(1)
}
