// The librarian's ways to narrow the search.
import ../desk
import ../rules/needs { Length, Needs, Reach }

pub view Narrowing() {
  <div class="narrowing">
    <div class="length">
      <span class="muted" id="length-label">"Pages"</span>
      <div class="segmented" role="group" aria-labelledby="length-label">
        for length in Length.all {
          <button
            aria-pressed={length == desk.needs.length}
            on.click={desk.narrow(Needs { ..desk.needs, length })}
          >
            {length.label}
          </button>
        }
      </div>
    </div>
    <div class="switches">
      <label>
        <input
          type="checkbox"
          role="switch"
          checked={desk.needs.needs_large_print}
          on.change={desk.narrow(Needs { ..desk.needs, needs_large_print: checked })}
        />
        "Large print"
      </label>
      <div class="segmented" role="group" aria-label="Where the books may be">
        for reach in Reach.all {
          <button
            aria-pressed={reach == desk.needs.reach}
            on.click={desk.narrow(Needs { ..desk.needs, reach })}
          >
            {reach.label}
          </button>
        }
      </div>
    </div>
  </div>
}
