// The slip, and the ways to hand it over.
import icons { Icon }
import widgets/toasts
import ../desk
import ../wording
import ./slip_view { SlipView }

action copy_slip() {
  skip if running

  if await Clipboard.write(wording.slip_text(desk.findings)) {
    toasts.show("Copied, ready to paste into a message.", kind: :success)
  } else {
    toasts.show("This browser wouldn't copy the slip.", kind: :error)
  }
}

pub view Printer() {
  live count = desk.findings.slip.picks.size

  <div class="machine">
    <button disabled={@count == 0} on.click={Window.print()}>
      <Icon name={icons.printer}/>
      "Print slip"
    </button>
    <button disabled={@count == 0} on.click={copy_slip()}>
      <Icon name={icons.copy_icon}/>
      "Copy"
    </button>
    <span role="status">
      if desk.has_favorite { "{@count.with_noun("book", "books")} on the slip" }
    </span>
  </div>
  <div class="paper"><SlipView/></div>
}
