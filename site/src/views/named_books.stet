// The two books that the patron loved, and the one that she gave up on.
import icons { Icon }
import widgets/combobox { Listbox }
import ../desk
import ../rules/book { Book }
import ../rules/visit { Slot }
import ./cover { Cover }

pub view NamedBooks() {
  <div class="slots">
    for slot in Slot.all {
      <div class="slot slot-{slot.name}">
        <h2>
          <Icon name={if slot == :dropped { icons.book_x } else { icons.heart }}/>
          {slot.label}
        </h2>
        if desk.visit.book_in(slot) is some(book) {
          <NamedBook slot={slot} book={book}/>
        } else {
          <BookField key={desk.turn} slot={slot}/>
        }
      </div>
    }
  </div>
}

// Each slot has one control with this id, whether it's empty or filled.
pub fn focus_slot(slot: Slot) { Window.focus("slot-{slot.name}") }

view NamedBook(slot: Slot, book: Book) {
  <div class="named">
    <Cover book={book}/>
    <div class="words"><b>{book.title}</b><small>{book.byline}</small></div>
    <button
      id="slot-{slot.name}"
      class="ghost icon small"
      aria-label="Remove {book.title}"
      on.click={
        desk.vacate(slot)
        focus_slot(slot)
      }
    >
      <Icon name={icons.x}/>
    </button>
  </div>
}

// This is Combobox's list under a field of our own, since Tab has to know which book is
// highlighted.
view BookField(slot: Slot) {
  live draft = desk.draft_in(slot)
  live status = @draft.status(desk.visit)
  live already_named = @draft.options.filter(book => desk.visit.slot_of(book) is not none)

  // Left to itself, the list would pass over a book that's already named and highlight the next.
  live list = combobox.choices(
    @draft.options,
    disabled: @already_named,
    mode: if @status == :already_named { :suggest } else { :auto_highlight },
    on.pick: record(value),
  )

  // Tab takes the cursor on to the next empty slot, while Enter or a click takes it to the first.
  fn record(book: Book, by_tab: Bool = false) {
    desk.name(slot, book)
    empty = if by_tab { desk.visit.next_empty_slot(slot) } else { desk.visit.first_empty_slot() }
    focus_slot(empty else slot)
  }

  fn press(key: KeyEvent) {
    is_tab = key.key == "Tab" and not (key.shift or key.ctrl or key.alt or key.meta)
    if is_tab and @list.is_showing and @list.active is some(at) {
      record(@draft.options[at], by_tab: true)

      // With no empty slot left, the browser's own Tab goes on from this one.
      if desk.visit.first_empty_slot() is not none { key.prevent_default() }
    } else {
      _ = @list.press(key)
    }
  }

  <div class="field">
    <input
      id="slot-{slot.name}"
      type="text"
      role="combobox"
      autocomplete="off"
      placeholder="Title or author"
      aria-label={slot.question}
      aria-autocomplete="list"
      aria-expanded={@list.is_showing}
      aria-controls={@list.id}
      aria-activedescendant={@list.active_id}
      value={@draft.text}
      on.input={
        desk.type_in(slot, value)
        @list.start_over()
      }
      on.keydown={press(event)}
      on.focus={if @status == :unrecorded { @list.open() }}
      on.click={@list.open()}
      on.blur={@list.close()}
    />
    <Listbox list={@list}>
      view row(book) {
        <span class="option">
          <Cover book={book}/>
          <span class="words">
            <b>{book.title}</b>
            <small>
              if @already_named.has(book) { "Already named" } else { {book.byline} }
            </small>
          </span>
        </span>
      }
    </Listbox>
    // The list's own notice would go at Enter, which is just when it's needed.
    <small role="status" class.unrecorded={@status == :unrecorded}>
      if not (@status == :unrecorded and @list.is_showing) { {@status.notice} }
    </small>
  </div>
}
