// A driver's forms for their own trips.
import calls
import editing { Draft }
import router
import time { Date }
import widgets/toasts
import ../../share/miles { Span }
import ../../share/trip { Split, TripDetails, TripLine, Usage }
import ../../share/words { miles_text, span_text, split_range_text }
import ../../src/sheets
import ../../src/trips
import ./fit { FitNotes }
import ./form_parts { FormDialog }
import ./layout { Field }
import ./today { today }

pub view LogTripDialog(car_id: Text, car: Str, on.close) {
  var date = today()
  var draft = Draft<TripDetails>.blank().preset((edit trip) => {
    trip.date.set(@date)
    trip.usage.set(:business)
  })

  <FormDialog
    label="New trip"
    submit="Log the trip"
    edits={edit @draft}
    key={car_id}
    on.submit={
      id = await Server.trips.log(car_id, form)
      toasts.show("Your trip is logged.", kind: :success)
      router.push("/trips/{id}")
      on.close()
    }
    on.close={on.close()}
  >
    <hgroup><h2>"New trip"</h2><p>{car}</p></hgroup>
    <TripFields trip={edit @draft} car_id={car_id}/>
  </FormDialog>
}

// `date` is a guess at when the gap was driven.
pub view ClaimDialog(car_id: Text, gap: Span, date: Date, on.close) {
  var draft = Draft<TripDetails>.blank().preset((edit trip) => {
    trip.set(TripDetails { date, start: gap.start, end: gap.end, usage: :business, note: "" })
  })

  <FormDialog
    label="Claim a gap"
    submit="Claim these miles"
    edits={edit @draft}
    key={gap.start}
    on.submit={
      _ = await Server.trips.claim_gap(car_id, form)
      toasts.show("Those miles are now yours.", kind: :success)
      on.close()
    }
    on.close={on.close()}
  >
    <hgroup>
      <h2>"Claim {span_text(gap)}"</h2>
      <p>"If you drove only part of it, change the readings."</p>
    </hgroup>
    <TripFields trip={edit @draft} car_id={car_id}/>
  </FormDialog>
}

pub view CorrectTripDialog(line: TripLine, on.close) {
  live id = line.version.id
  var draft = Draft.of(line.version.details)

  <FormDialog
    label="Correct your trip"
    submit="Send to the clerk"
    edits={edit @draft}
    key={@id}
    on.submit={
      await Server.trips.correct(@id, form)
      toasts.show("Your trip is with the clerk.", kind: :success)
      on.close()
    }
    on.close={on.close()}
  >
    <hgroup><h2>"Correct your trip"</h2><p>{line.car}</p></hgroup>
    if line.return_reason is some(reason) {
      <p class="alert warning">"It was returned: “{reason}”"</p>
    }
    <TripFields trip={edit @draft} car_id={line.car_id} own_id={@id}/>
  </FormDialog>
}

pub view SplitTripDialog(line: TripLine, on.send: Split, on.close) {
  var draft = Draft<Split>.blank().preset((edit split) => {
    split.first.set(line.version.details.usage)
    split.second.set(line.version.details.usage)
  })

  live parts = if @draft.at.value() is some(at) { line.span.split_at(at) } else { none }

  <FormDialog
    label="Split your trip"
    submit="Split the trip"
    edits={edit @draft}
    key={line.version.id}
    on.submit={
      // The field's own message, for what isn't a whole number, wouldn't give the range.
      if @draft.at.value() is none { fail calls.invalid(split_range_text(line.span), field: "at") }
      await on.send(form)
    }
    on.close={on.close()}
  >
    <hgroup><h2>"Split {span_text(line.span)}"</h2><p>{line.car}</p></hgroup>
    <div class="readings">
      <Field
        label="Reading to split at"
        name="at"
        inputmode="numeric"
        autocomplete="off"
        value={edit @draft.at}
        autofocus
      />
    </div>
    <PartFields name="First part" span={@parts?.0} usage={edit @draft.first}/>
    <PartFields name="Second part" span={@parts?.1} usage={edit @draft.second}/>
  </FormDialog>
}

view PartFields(name: Str, span: Span?, edit usage: Draft<Usage>) {
  <div class="pair part">
    <UsageField legend={name} usage={edit @usage}/>
    <div class="fit" role="status">
      if span is some(known) {
        <p><strong>{miles_text(known.miles())}</strong></p>
        <p class="muted">{span_text(known)}</p>
      } else {
        <p class="muted">"Enter a reading within the trip."</p>
      }
    </div>
  </div>
}

view UsageField(legend: Str, edit usage: Draft<Usage>) {
  <fieldset class="usage">
    <legend>{legend}</legend>
    for choice in Usage.all {
      <label><input type="radio" value={choice} checked={edit @usage}/>{choice.label}</label>
    }
  </fieldset>
}

view TripFields(edit trip: Draft<TripDetails>, car_id: Text, own_id: Text? = none) {
  live chain = Server.sheets.open_chain(car_id, own_id)

  <div class="pair readings">
    <Field
      label="Start reading"
      inputmode="numeric"
      autocomplete="off"
      value={edit @trip.start}
      required
      autofocus
    />
    <Field
      label="End reading"
      inputmode="numeric"
      autocomplete="off"
      value={edit @trip.end}
      required
    />
  </div>
  <div class="fit" role="status">
    if @chain is some(chain) {
      if @trip.start.value() is some(start) {
        <FitNotes chain={chain} start={start} end={@trip.end.value()}/>
      } else {
        // Filling this in for them would hand each driver the miles that the last one left out.
        <p>
          "The log ends at {chain.last.with_commas()}. "
          <button type="button" class="link" on.click={@trip.start.set(chain.last)}>
            "I started there"
          </button>
        </p>
      }
    }
  </div>
  <div class="pair">
    <Field label="Date" type="date" value={edit @trip.date} required/>
    <UsageField legend="Use" usage={edit @trip.usage}/>
  </div>
  <div>
    <label>
      "Note"
      <input aria-label="Note" value={edit @trip.note} placeholder="Where to, or what for"/>
      <small>"Optional. Only you and the clerks can read it."</small>
    </label>
  </div>
}
