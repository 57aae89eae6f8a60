// Shows the correction for bestsellers: each book's shared borrowers against its popularity.
import widgets/tabs { Panel, Tabs }
import ../desk
import ../explanations
import ../rules/affinity { expected, least_lift_percent }
import ../rules/book { Book }
import ../rules/histories { Connection, privacy_threshold }
import ../rules/plot { Dot, across, decoy, dots_for, line_of_lift, up }

pub view Chart(favorites: List<Book>) {
  var chosen: Book? = none

  favorite = favorites.first_where(book => book == @chosen) else favorites.first() else return

  <section class="sheet chart" aria-labelledby="chart-heading">
    <h2 id="chart-heading">"Read-alike, or just popular?"</h2>
    <Tabs
      id="favorite"
      aria-label="Favorite to chart"
      items={favorites}
      selected={favorite}
      on.select={@chosen = value}
    >
      view label(book) { <span class="tab-title">{book.title}</span> }
    </Tabs>
    <Panel id="favorite"><Scatter favorite={favorite}/></Panel>
  </section>
}

view Scatter(favorite: Book) {
  live dots = dots_for(favorite, desk.library, desk.findings.slip)
  live bestseller = decoy(@dots, desk.findings.leads)

  <svg
    viewBox="0 0 460 288"
    role="img"
    aria-label="Books borrowed with {favorite.title}, by popularity"
  >
    <Axes/>
    if @dots.first() is some(dot) { <Predictions connection={dot.connection}/> }
    if @dots.is_empty() {
      <text x="248" y="110" text-anchor="middle">"There's nothing that may be shown."</text>
    }
    <Withheld/>
    for dot in @dots key dot.book.id {
      <Mark dot={dot} is_decoy={dot.book.id == @bestseller?.book.id}/>
    }
  </svg>
  <ul class="key">
    <li class="solid">"What popularity predicts"</li>
    <li class="dashed">"Read-alikes are above this"</li>
  </ul>
  if @bestseller is some(dot) {
    <p class="caption">
      "◆ " <cite>{dot.book.title}</cite>
      " shares {dot.connection.together} borrowers with this favorite, but popularity alone "
      "predicts {explanations.about(expected(dot.connection))}. That's no read-alike."
    </p>
  }
}

view Axes() {
  for count in [30, 100, 300, 1000, 3000] {
    x = across.at(F64(count))
    <line class="grid" x1={x} x2={x} y1={up.start} y2={up.end}/>
    <text x={x} y={up.start + 14.0} text-anchor="middle">{count.with_commas()}</text>
  }
  for count in [10, 30, 100, 300] {
    y = up.at(F64(count))
    <line class="grid" x1={across.start} x2={across.end} y1={y} y2={y}/>
    <text x={across.start - 5.0} y={y + 4.0} text-anchor="end">"{count}"</text>
  }
  <text x="248" y="283" text-anchor="middle">"All borrowers of the other book"</text>
  <text transform="translate(11 130) rotate(-90)" text-anchor="middle">"Borrowers of both"</text>
}

// The inner picture cuts the lines off at the frame.
view Predictions(connection: Connection) {
  <svg height={up.start}>
    for percent in [100, least_lift_percent] {
      (left, right) = line_of_lift(connection, F64(percent) / 100.0)
      <line
        class="prediction"
        class.dashed={percent > 100}
        x1={left.x}
        y1={left.y}
        x2={right.x}
        y2={right.y}
      />
    }
  </svg>
}

view Withheld() {
  top = up.at(F64(privacy_threshold))

  <rect
    class="withheld"
    x={across.start}
    y={top}
    width={across.end - across.start}
    height={up.start - top}
  />
  <text x="248" y={up.start - 7.0} text-anchor="middle">
    "Fewer than {privacy_threshold} borrowers: never used, never shown"
  </text>
}

// A dot is a shortcut for the pointer. From the keyboard, the catalog opens the same cards.
view Mark(dot: Dot, is_decoy: Bool) {
  <g
    role="presentation"
    class="dot"
    class.strong={dot.beats_popularity}
    class.numbered={dot.number is not none}
    class.shown={desk.shown?.id == dot.book.id}
    transform="translate({dot.at.x.to_fixed(1)} {dot.at.y.to_fixed(1)})"
    data-tip="{dot.book.title}: {dot.connection.together} borrowed both, {explanations.times(dot.connection)}"
    on.click={desk.show(dot.book)}
  >
    if dot.number is some(number) {
      <circle r="9"/>
      <text y="4" text-anchor="middle">"{number}"</text>
    } else if is_decoy {
      <path class="decoy" d="M0-7 7 0 0 7-7 0z"/>
    } else {
      <circle r="3.4"/>
    }
  </g>
}
