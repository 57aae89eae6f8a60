// The slip that the patron takes away.
import icons { Icon }
import ../desk
import ../rules/pick { Pick }
import ../rules/slip { slip_size }
import ../wording
import ./book_card { open_card }

pub view SlipView() {
  live picks = desk.findings.slip.picks

  <section class="slip" class.large={desk.needs.needs_large_print} aria-label="Slip">
    <header>
      <p class="branch">"{desk.needs.branch.label} Library"</p>
      <h2>"Your next reads"</h2>
    </header>
    <div class="parts" tabindex="-1">
      for part in wording.parts_of(desk.findings.slip) {
        if part.heading is some(heading) { <h2 class="part">{heading}</h2> }
        <ol start={part.first_number}>
          for at, pick in part.picks key pick.lead.book.id {
            <Suggestion pick={pick} number={part.first_number + at}/>
          }
        </ol>
      }
    </div>
    if not desk.findings.spares.is_empty() {
      <div class="spares">
        <h2 class="part">{wording.spares_heading}</h2>
        <ul>
          for pick in desk.findings.spares key pick.lead.book.id { <Spare pick={pick}/> }
        </ul>
      </div>
    }
    if not desk.has_favorite {
      <p class="shortfall blank">"Five suggestions will be printed here."</p>
    } else if @picks.size < slip_size {
      <p class="shortfall">
        <span>{wording.shortfall(@picks.size)}</span>
        <span class="advice">"Try fewer filters, or another favorite."</span>
      </p>
    }
    <footer>"From anonymous borrowing patterns." <br/> "We keep no record of this slip."</footer>
  </section>
}

view Suggestion(pick: Pick, number: Int) {
  book = pick.lead.book

  <li>
    <div class="mark-line">
      <span class="pick-number">"{number}"</span>
      <b class="shelf-mark">{pick.shelf_mark()}</b>
      <span class="strike">
        // The book may stay where it is with another copy, which a double click mustn't mark too.
        if not pick.is_request() {
          <button
            class="plain"
            aria-label="Not there: {book.title}"
            on.click={if event.click_count <= 1 { desk.mark_missing(pick) }}
          >
            "Not there"
          </button>
        }
        <button
          class="plain"
          aria-label="Read it: {book.title}"
          on.click={desk.strike(book, :has_read)}
        >
          "Read it"
        </button>
        <button class="plain" aria-label="Pass: {book.title}" on.click={desk.strike(book, :passed)}>
          "Pass"
        </button>
      </span>
    </div>
    <h3><button class="plain" on.click={open_card(book)}>{book.title}</button></h3>
    <p class="byline">"{book.byline} · {book.pages.with_commas()} pages"</p>
    <p class="pitch">{book.pitch}</p>
    <Notes pick={pick}/>
  </li>
}

view Spare(pick: Pick) {
  book = pick.lead.book

  <li>
    <b class="shelf-mark">{pick.shelf_mark()}</b>
    <h3><button class="plain" on.click={open_card(book)}>{book.title}</button></h3>
    <p class="byline">{book.byline}</p>
    <Notes pick={pick}/>
  </li>
}

view Notes(pick: Pick) {
  if wording.series_advice(pick.lead.book) is some(advice) {
    <p class="note series"><Icon name={icons.list_ordered}/>{advice}</p>
  }
  if pick.is_request() {
    <p class="note where">
      <Icon name={icons.clock}/>
      {wording.whereabouts(pick.holding, desk.needs.branch)}
    </p>
  }
  <p class="note because">
    <Icon name={icons.heart}/>
    <span>"Because you loved " <b>{pick.lead.reason.named.title}</b></span>
  </p>
}
