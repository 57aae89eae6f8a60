// What the page shows until the patron has named a favorite.
import ../desk
import ../sample/patrons { Example }
import ./cover { Cover }

pub view Welcome() {
  <section class="sheet welcome">
    <h2>"“What was the last book you loved?”"</h2>
    <p class="muted">
      "Name one above, and the slip starts to fill. A second favorite and a book they gave up on "
      "make it better. Or try someone who's waiting in line:"
    </p>
    <div class="line">
      for example in Example.all { <Waiting example={example}/> }
    </div>
  </section>
}

view Waiting(example: Example) {
  <button class="plain" aria-label={example.label} on.click={desk.begin(example.visit())}>
    <span class="covers">
      for book in example.visit().patron().loved { <Cover book={book}/> }
    </span>
    <b>{example.label}</b>
    <small>"Loved {example.first} and {example.second}"</small>
  </button>
}
