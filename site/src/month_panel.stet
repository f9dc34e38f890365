// Says what's left to do before a month can close.
import ../../share/words { miles_text }
import ../../src/sheets { SheetPage }
import ./month_forms { EndReadingDialog }

pub view MonthPanel(sheet: SheetPage) {
  <div class="card stack">
    <h2>"Closing the month"</h2>
    <EndReadingNote sheet={sheet}/>
  </div>
}

view EndReadingNote(sheet: SheetPage) {
  var is_editing = false

  <p class="muted end-reading">
    if sheet.end_reading is some(reading) {
      "The odometer was read at {reading.with_commas()}. "
      if reading < sheet.last {
        <span class="warning">"The log runs {miles_text(sheet.last - reading)} past that. "</span>
      }
    } else {
      "The odometer hasn't been read for the month's end. "
    }
    if sheet.may_settle {
      <button class="link" on.click={@is_editing = true}>
        if sheet.end_reading is none { "Enter a reading" } else { "Change the reading" }
      </button>
    }
  </p>
  if @is_editing {
    <EndReadingDialog sheet={sheet} on.close={@is_editing = false}/>
  }
}
