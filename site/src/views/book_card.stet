// One book's catalog card: why it is or isn't on the slip, and the counts behind that.
import icons { Icon }
import ../desk
import ../rules/affinity
import ../rules/book { Book, Branch }
import ../rules/histories { privacy_threshold }
import ../rules/leads { Evidence, Link }
import ../rules/verdict { verdict_on }
import ../explanations
import ./cover { Cover }

pub view BookCard(book: Book) {
  live verdict = verdict_on(book, desk.findings, hand_picked: desk.visit.hand_picked)
  live evidence = desk.library.evidence_on(book, desk.findings.patron)

  // All the bars share one scale, so that they can be compared.
  live scale = @evidence.filter_map(it => it.link).map(link => longest_bar(link)).max() else 1.0

  <article id="card" class="sheet book-card" aria-label="Catalog card" tabindex="-1">
    <header>
      <Cover book={book}/>
      <div>
        <h2>{book.title}</h2>
        <p class="muted facts">{explanations.facts(book)}</p>
        <p class="pitch">{book.pitch}</p>
      </div>
    </header>
    <div class="verdict" class.chosen={@verdict is :on_slip(_)}>
      <p>{explanations.verdict(@verdict, desk.needs)}</p>
      if @verdict is :spare | :runner_up | :same_author(_) | :too_slow(_) {
        <button class="primary small" on.click={desk.put_on_slip(book)}>
          "Put it on the slip"
        </button>
      }
    </div>
    for row in @evidence key row.named.id { <EvidenceRow book={book} row={row} scale={@scale}/> }
    <dl class="copies">
      for branch in Branch.all {
        <div>
          <dt>{branch.label}</dt><dd>{explanations.copies_at(book, branch, desk.needs)}</dd>
        </div>
      }
    </dl>
  </article>
}

pub fn open_card(book: Book) {
  desk.show(book)
  Window.scroll_into_view("card")
}

fn longest_bar(link: Link) -> F64 {
  max(F64(link.connection.together), affinity.expected(link.connection))
}

view EvidenceRow(book: Book, row: Evidence, scale: F64) {
  <div class="link" class.against={not row.is_loved}>
    <h3>
      <Icon name={if row.is_loved { icons.heart } else { icons.book_x }}/>
      <span>{row.named.title}</span>
      if row.link is some(link) {
        <b class="lift" class.weak={not affinity.beats_popularity(link.connection)}>
          {explanations.times(link.connection)}
        </b>
      }
    </h3>
    if row.link is some(link) {
      (together, expected) = (link.connection.together, affinity.expected(link.connection))
      <Bar kind="actual" share={F64(together) / scale} label="{together} borrowed both"/>
      <Bar
        kind="expected"
        share={expected / scale}
        label="{explanations.about(expected)} predicted"
      />
      if link.via.id != book.id {
        <small class="via">
          "Counted for " <cite>{link.via.title}</cite> ", in the same series."
        </small>
      }
    } else {
      // This reads the same for nine borrowers as for none.
      <small class="withheld">
        <Icon name={icons.lock}/>
        "No connection with {privacy_threshold} or more borrowers."
      </small>
    }
  </div>
}

view Bar(kind: Literal, share: F64, label: Str) {
  <div class="bar {kind}"><i style.--share={share}></i><small>{label}</small></div>
}
