// A circulation desk's finder of read-alikes. The rules are in rules/, the made-up library is in
// sample/, the state is in desk.stet, and views/ draws it.
import icons { Icon }
import ./views/slip_view { SlipView }

view Page() {
  <header class="masthead">
    <hgroup>
      <h1><Icon name={icons.library_big}/>"Read-Alikes on the Shelf"</h1>
      <p>"Two books they loved, one they gave up on, and five to take home today."</p>
    </hgroup>
  </header>
  <main>
    <div class="printer"><SlipView/></div>
  </main>
}
