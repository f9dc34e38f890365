// The clerk's forms for settling a month.
import editing { Draft }
import ../../share/miles { Span }
import ../../share/words { month_text, span_text }
import ../../src/months { EndReading }
import ../../src/sheets { SheetPage }
import ./form_parts { FormDialog, ReadingFields, ReasonField }
import ./layout { Field }

pub view WriteOffDialog(sheet: SheetPage, gap: Span, on.close) {
  <FormDialog
    label="Write off a gap"
    submit="Write off these miles"
    on.submit={
      // allow(unchecked-edit): This only adds a write-off, and the readings are a suggestion.
      _ = await Server.months.write_off(sheet.car_id, sheet.month, form)
      on.close()
    }
    on.close={on.close()}
  >
    <hgroup>
      <h2>"Write off {span_text(gap)}"</h2>
      <p>"These miles won't count for any driver."</p>
    </hgroup>
    <ReadingFields span={gap}/>
    <ReasonField hint="Everyone can read this"/>
  </FormDialog>
}

pub view EndReadingDialog(sheet: SheetPage, on.close) {
  var draft = Draft.of(EndReading { reading: sheet.end_reading })

  <FormDialog
    label="Month-end reading"
    submit="Save the reading"
    edits={edit @draft}
    key={sheet.car_id}
    on.submit={
      await Server.months.set_end_reading(sheet.car_id, sheet.month, form)
      on.close()
    }
    on.close={on.close()}
  >
    <hgroup>
      <h2>"The odometer at the end of {month_text(sheet.month)}"</h2>
      <p>
        "Any miles after the last trip will show as a gap. "
        if sheet.readiness.is_last {
          "This is the car's last month, so it can't close without a reading."
        } else if not sheet.readiness.very_long.is_empty() {
          "This month has a very long trip or write-off, so it can't close without a reading."
        } else {
          "Leave it blank to go by the trips alone."
        }
      </p>
    </hgroup>
    <Field label="Reading" inputmode="numeric" value={edit @draft.reading} autofocus/>
  </FormDialog>
}
