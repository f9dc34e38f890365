// Says what's left to do before a month can close.
import calls
import icons { Icon }
import locale
import widgets/dialog
import ../../share/readiness { Check }
import ../../share/sign_off { SignOff }
import ../../share/words { miles_text, month_text }
import ../../src/closing
import ../../src/sheets { SheetPage }
import ./month_forms { EndReadingDialog }

pub view MonthPanel(sheet: SheetPage) {
  <div class="card stack">
    if sheet.closed is some(closed) {
      <h2 class="row"><Icon name={icons.lock} class="success"/>"This month is closed"</h2>
      <p>
        "Every mile is accounted for. {closed.clerk} closed it on {locale.moment_date(closed.at)}."
      </p>
    } else {
      <h2>"Closing the month"</h2>
      <ul class="checks">
        for i, check in sheet.readiness.checks() key i { <CheckItem check={check}/> }
      </ul>
      <EndReadingNote sheet={sheet}/>
      if sheet.may_settle { <CloseButton sheet={sheet}/> }
    }
  </div>
}

view CheckItem(check: Check) {
  <li class={if check.is_done { "muted" } else { "to-do" }}>
    if check.is_done {
      <Icon name={icons.circle_check} class="success"/>
    } else {
      <Icon name={icons.circle_dashed} class="warning"/>
    }
    {check.text}
  </li>
}

view CloseButton(sheet: SheetPage) {
  live decision = calls.deciding_on(
    SignOff((sheet.first, sheet.last), sheet.end_reading, sheet.rows, sheet.returned)
  )
  live label = "Close {month_text(sheet.month)}"

  <button
    disabled={not sheet.readiness.is_ready()}
    on.click={
      if await dialog.confirm("{@label}?", detail: consequences(sheet), accept: "Close the month") {
        await Server.closing.close(sheet.car_id, sheet.month, @decision.seen)
      }
    }
  >
    <Icon name={icons.lock}/>{@label}
  </button>
}

fn consequences(sheet: SheetPage) -> Text {
  var text = "This locks {miles_text(sheet.last - sheet.first)}, up to {sheet.last.with_commas()}."
  if sheet.end_reading is some(reading) and reading < sheet.last {
    text += " The log runs {miles_text(sheet.last - reading)} past the month-end reading."
  }

  if not sheet.returned.is_empty() {
    text += " It leaves out {sheet.returned.size.with_noun("returned trip", "returned trips")}."
  }

  if sheet.rows.any(
    row => row.content is :trip(line) and line.version.details.date.year_month() != sheet.month
  ) {
    text += " Some of its trips are dated in another month."
  }

  text + " It can't be undone."
}

view EndReadingNote(sheet: SheetPage) {
  var is_editing = false

  <p class="muted end-reading">
    if sheet.end_reading is some(reading) {
      "The odometer was read at {reading.with_commas()}. "
      if reading < sheet.last {
        <span class="warning">"The log runs {miles_text(sheet.last - reading)} past that. "</span>
      }
    } else {
      "The odometer hasn't been read for the month's end. "
    }
    if sheet.may_settle {
      <button class="link" on.click={@is_editing = true}>
        if sheet.end_reading is none { "Enter a reading" } else { "Change the reading" }
      </button>
    }
  </p>
  if @is_editing {
    <EndReadingDialog sheet={sheet} on.close={@is_editing = false}/>
  }
}
