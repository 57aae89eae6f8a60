// The two books that the patron loved, and the one that she gave up on.
import icons { Icon }
import widgets/combobox { Combobox }
import ../desk
import ../rules/book { Book }
import ../rules/lookup { look_up }
import ../rules/visit { Slot }
import ./cover { Cover }

const most_options = 8

pub view NamedBooks() {
  <div class="slots">
    for slot in Slot.all {
      <div class="slot slot-{slot.name}">
        <h2>
          <Icon name={if slot == :dropped { icons.book_x } else { icons.heart }}/>
          {slot.label}
        </h2>
        if desk.visit.book_in(slot) is some(book) {
          <NamedBook slot={slot} book={book}/>
        } else {
          <BookField key={desk.turn} slot={slot}/>
        }
      </div>
    }
  </div>
}

// Each slot has one control with this id, whether it's empty or filled.
pub fn focus_slot(slot: Slot) { Window.focus("slot-{slot.name}") }

view NamedBook(slot: Slot, book: Book) {
  <div class="named">
    <Cover book={book}/>
    <div class="words"><b>{book.title}</b><small>{book.byline}</small></div>
    <button
      id="slot-{slot.name}"
      class="ghost icon small"
      aria-label="Remove {book.title}"
      on.click={
        desk.vacate(slot)
        focus_slot(slot)
      }
    >
      <Icon name={icons.x}/>
    </button>
  </div>
}

view BookField(slot: Slot) {
  var typed = ""
  live options = look_up(desk.library.books, @typed).first_items(most_options).list()
  live already_named = @options.filter(book => desk.visit.slot_of(book) is not none)

  // The list would pass over such a book, and have Enter take the next, such as its sequel.
  live is_repeat = @options.first() is some(book) and @already_named.has(book)

  fn pick(book: Book) {
    desk.name(slot, book)
    focus_slot(desk.visit.first_empty_slot() else slot)
  }

  <div class="field">
    <Combobox
      id="slot-{slot.name}"
      aria-label={slot.question}
      placeholder="Title or author"
      mode={if @is_repeat { :suggest } else { :auto_highlight }}
      no_options=""
      text={@typed}
      options={@options}
      disabled={@already_named}
      on.input={@typed = value}
      on.pick={pick(value)}
    >
      view row(book) {
        <span class="option">
          <Cover book={book}/>
          <span class="words">
            <b>{book.title}</b>
            <small>
              if @already_named.has(book) { "Already named" } else { {book.byline} }
            </small>
          </span>
        </span>
      }
    </Combobox>
    // The list's own notice would go at Enter, which is just when it's needed.
    <small role="status">
      if @options.is_empty() {
        if not @typed.is_blank() { "Nothing matches. Try fewer words." }
      } else if @is_repeat {
        "They've named that one already."
      }
    </small>
  </div>
}
