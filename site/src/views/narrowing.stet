// The librarian's ways to narrow the search.
import ../desk
import ../rules/needs { Filters, Length, Reach }

pub view Narrowing() {
  <div class="narrowing">
    <div class="length">
      <span class="muted" id="length-label">"Pages"</span>
      <div class="segmented" role="group" aria-labelledby="length-label">
        for length in Length.all {
          <button
            aria-pressed={length == desk.filters.length}
            on.click={desk.narrow(Filters { ..desk.filters, length })}
          >
            {length.label}
          </button>
        }
      </div>
    </div>
    <div class="switches">
      <label>
        <input
          type="checkbox"
          role="switch"
          checked={desk.filters.needs_large_print}
          on.change={desk.narrow(Filters { ..desk.filters, needs_large_print: checked })}
        />
        "Large print"
      </label>
      <div class="segmented" role="group" aria-label="Where the books may be">
        for reach in Reach.all {
          <button
            aria-pressed={reach == desk.filters.reach}
            on.click={desk.narrow(Filters { ..desk.filters, reach })}
          >
            {reach.label}
          </button>
        }
      </div>
    </div>
  </div>
}
