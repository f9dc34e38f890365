// A sheet's rate, and the clerk's form for a new one.
import time { YearMonth }
import ../../share/words { month_text }
import ../../src/rates
import ../../src/sheets { SheetPage }
import ./form_parts { FormDialog }
import ./layout { Field }

pub view RateCard(sheet: SheetPage) {
  var is_setting = false

  <div class="card stack rate">
    <h2>"Rate"</h2>
    <p>
      if sheet.rate is some(rate) {
        "{rate}p a private mile"
      } else {
        "This month has no rate yet."
      }
    </p>
    if sheet.may_set_rate {
      <button on.click={@is_setting = true}>"Set a rate"</button>
    }
  </div>
  if @is_setting {
    <RateDialog sheet={sheet} on.close={@is_setting = false}/>
  }
}

view RateDialog(sheet: SheetPage, on.close) {
  live saved = Server.rates.list(sheet.car_id)

  <FormDialog
    label="Set a rate"
    submit="Save the rate"
    on.submit={
      // allow(unchecked-edit): The rate is always typed afresh, and the month is a suggestion.
      await Server.rates.set(sheet.car_id, form)
      on.close()
    }
    on.close={on.close()}
  >
    <hgroup>
      <h2>"A rate for {sheet.car}"</h2>
      <p>"It lasts until the car's next rate, and replaces one that starts in the same month."</p>
    </hgroup>
    if @saved is some(changes) and not changes.is_empty() {
      <ul class="rates">
        for change in changes key "{change.from}" {
          <li>"{change.rate}p from {month_text(change.from)}"</li>
        }
      </ul>
    }
    <div class="pair">
      <Field label="Pence a private mile" name="rate" inputmode="numeric" required autofocus/>
      <div>
        <label>
          "From"
          <select name="from" value={sheet.month}>
            for month in choices(sheet) key "{month}" {
              <option value={month}>{month_text(month)}</option>
            }
          </select>
        </label>
      </div>
    </div>
  </FormDialog>
}

// The months of the car's log and the year after them, newest first.
fn choices(sheet: SheetPage) -> List<YearMonth> {
  latest = sheet.months.last() else sheet.month
  (
    sheet.months + List.filled_by(12, i => i + 1).filter_map(ahead => latest.plus_months(ahead))
  ).reversed()
}
