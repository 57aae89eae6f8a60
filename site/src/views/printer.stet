// The slip, and the ways to hand it over.
import icons { Icon }
import widgets/toasts
import ../desk
import ../rules/visit { Slot }
import ../wording
import ./named_books { focus_slot }
import ./slip_view { SlipView }

// The slip could offer her the very book that's waiting in this slot.
fn refuse(slot: Slot) {
  toasts.show(
    "A book under “{slot.label}” isn't recorded yet. Pick it or clear it first.",
    kind: :warning,
  )
  focus_slot(slot)
}

fn print_slip() {
  if desk.first_unrecorded_slot() is some(slot) { return refuse(slot) }
  Window.print()
}

action copy_slip() {
  skip if running

  if desk.first_unrecorded_slot() is some(slot) { return refuse(slot) }
  if await Clipboard.write(wording.slip_text(desk.findings)) {
    toasts.show("Copied, ready to paste into a message.", kind: :success)
  } else {
    toasts.show("This browser wouldn't copy the slip.", kind: :error)
  }
}

pub view Printer() {
  live count = desk.findings.slip.picks.size

  // With a book still to be recorded, they can be pressed to say so.
  live is_idle = @count == 0 and desk.first_unrecorded_slot() is none

  <div class="machine">
    <button disabled={@is_idle} on.click={print_slip()}>
      <Icon name={icons.printer}/>
      "Print slip"
    </button>
    <button disabled={@is_idle} on.click={copy_slip()}>
      <Icon name={icons.copy_icon}/>
      "Copy"
    </button>
    <span role="status">
      if desk.has_favorite { "{@count.with_noun("book", "books")} on the slip" }
    </span>
  </div>
  <div class="paper"><SlipView/></div>
}
