// What the page promises, and what it's made from.
import icons { Icon }
import ../desk
import ../rules/histories { privacy_threshold }

pub view Colophon() {
  histories = desk.library.histories

  <footer>
    <section>
      <h2><Icon name={icons.lock}/>"Thin connections stay private"</h2>
      <p>
        "A connection between two books is used only if at least {privacy_threshold} different "
        "people borrowed both. What a patron tells you is never saved or sent."
      </p>
    </section>
    <section>
      <h2><Icon name={icons.list_ordered}/>"Series start in the right place"</h2>
      <p>
        "A series is offered only at the first volume they haven't read. The slip never has a book "
        "they named, or two by one author."
      </p>
    </section>
    <section>
      <h2><Icon name={icons.flask_conical}/>"The library is made up"</h2>
      <p>
        "The {desk.library.books.size} books are real. The branches, the copies, the "
        "{histories.borrower_count().with_commas()} borrowers and their "
        "{histories.loan_count().with_commas()} loans are invented."
      </p>
    </section>
  </footer>
}
