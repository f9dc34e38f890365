// The clerk's forms for settling a month.
import editing { Draft }
import widgets/dialog
import ../../share/miles { Span }
import ../../share/words { month_text, span_text }
import ../../src/months { EndReading }
import ../../src/sheets { SheetPage }
import ./layout { Field }

pub view WriteOffDialog(sheet: SheetPage, gap: Span, on.close) {
  <dialog.Dialog aria-label="Write off a gap" on.close={on.close()}>
    <form
      on.submit={
        // allow(unchecked-edit): This only adds a write-off, and the readings are a suggestion.
        _ = await Server.months.write_off(sheet.car_id, sheet.month, form)
        on.close()
      }
    >
      <hgroup>
        <h2>"Write off {span_text(gap)}"</h2>
        <p>"These miles won't count for any driver."</p>
      </hgroup>
      <div class="pair">
        <Field label="Start reading" name="start" inputmode="numeric" value={gap.start} required/>
        <Field label="End reading" name="end" inputmode="numeric" value={gap.end} required/>
      </div>
      <Field
        label="Reason"
        name="reason"
        placeholder="Everyone can read this"
        autocomplete="off"
        required
        autofocus
      />
      <footer>
        <button type="button" on.click={on.close()}>"Cancel"</button>
        <button class="primary">"Write off these miles"</button>
      </footer>
    </form>
  </dialog.Dialog>
}

pub view EndReadingDialog(sheet: SheetPage, on.close) {
  var draft = Draft.of(EndReading { reading: sheet.end_reading })

  <dialog.Dialog aria-label="Month-end reading" on.close={on.close()}>
    <form
      edits={edit @draft}
      key={sheet.car_id}
      on.submit={
        await Server.months.set_end_reading(sheet.car_id, sheet.month, form)
        on.close()
      }
    >
      <hgroup>
        <h2>"The odometer at the end of {month_text(sheet.month)}"</h2>
        <p>
          "Any miles after the last trip will show as a gap. "
          if sheet.readiness.is_last {
            "This is the car's last month, so it can't close without a reading."
          } else if not sheet.readiness.very_long.is_empty() {
            "This month has a very long trip or write-off, so it can't close without a reading."
          } else {
            "Leave it blank to go by the trips alone."
          }
        </p>
      </hgroup>
      <Field label="Reading" inputmode="numeric" value={edit @draft.reading} autofocus/>
      <footer>
        <button type="button" on.click={on.close()}>"Cancel"</button>
        <button class="primary">"Save the reading"</button>
      </footer>
    </form>
  </dialog.Dialog>
}
