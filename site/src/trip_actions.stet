// The buttons beside a trip, wherever it's listed.
import calls
import icons { Icon }
import widgets/dialog
import widgets/menus
import widgets/toasts
import ../../share/trip { Reason, TripLine }
import ../../share/words { day_text, miles_text, span_text }
import ../../src/review
import ../../src/trips
import ./amendment_forms { SwitchButton }
import ./form_parts { FormDialog, ReasonField }
import ./trip_forms { CorrectTripDialog, SplitTripDialog }

pub view TripActions(line: TripLine) {
  live decision = calls.deciding_on(line.version)
  live readings = span_text(line.span)
  var is_correcting = false
  var is_splitting = false
  var is_returning = false

  action delete() {
    skip if running

    question = "Delete your trip from {@readings}?"
    if await dialog.confirm(question, accept: "Delete it", is_destructive: true) {
      await Server.trips.delete(@decision.seen)
    }
  }

  if line.may_accept {
    <button
      class="small"
      aria-label="Accept {@readings}"
      on.click={await Server.review.accept(@decision.seen)}
    >
      <Icon name={icons.check}/>"Accept"
    </button>
  }
  if line.may_change and line.version.status is :returned {
    <button class="small" aria-label="Correct {@readings}" on.click={@is_correcting = true}>
      "Correct"
    </button>
  }
  <SwitchButton id={line.version.id} span={line.span} to={line.may_switch_to}/>
  if line.may_change or line.may_return {
    <menus.Menu class="ghost icon small" aria-label="More for {@readings}">
      view label() { <Icon name={icons.ellipsis}/> }
      if line.may_return {
        <menus.MenuItem on.click={@is_returning = true}>"Return"</menus.MenuItem>
      }
      if line.may_change {
        <menus.MenuItem on.click={@is_correcting = true}>"Correct"</menus.MenuItem>
        if line.may_split {
          <menus.MenuItem on.click={@is_splitting = true}>"Split"</menus.MenuItem>
        }
        <menus.MenuItem on.click={delete()}>"Delete"</menus.MenuItem>
      }
    </menus.Menu>
  }
  if @is_correcting {
    <CorrectTripDialog line={line} on.close={@is_correcting = false}/>
  }
  if @is_splitting {
    <SplitTripDialog
      line={line}
      on.send={
        _ = await Server.trips.split(@decision.seen, value)
        toasts.show("Your trip is now in two parts.", kind: :success)
        @is_splitting = false
      }
      on.close={@is_splitting = false}
    />
  }
  if @is_returning {
    <ReturnDialog
      line={line}
      on.send={
        await Server.review.return_trip(@decision.seen, value.reason)
        @is_returning = false
      }
      on.close={@is_returning = false}
    />
  }
}

data Returning { reason: Reason }

view ReturnDialog(line: TripLine, on.send: Returning, on.close) {
  <FormDialog
    label="Return a trip"
    submit="Return to {line.driver}"
    class="return-form"
    on.submit={await on.send(form)}
    on.close={on.close()}
  >
    <hgroup>
      <h2>"Return {span_text(line.span)}"</h2>
      <p>"It comes off the sheet until {line.driver} sends it again."</p>
    </hgroup>
    <ReasonField hint="What should they check?"/>
  </FormDialog>
}

// An item for a `list`.
pub view ReturnedTrip(line: TripLine) {
  live whose: Text = if line.is_mine { "Your" } else { "{line.driver}'s" }

  <li class="returned" tabindex="-1">
    <Icon name={icons.undo_2} class="danger"/>
    <div>
      <strong>"{@whose} trip on {day_text(line.version.details.date)} was returned"</strong>
      <small>"{line.car} · {span_text(line.span)} · {miles_text(line.span.miles())}"</small>
      if line.return_reason is some(reason) {
        <small>"{line.clerk else "The clerk"}: “{reason}”"</small>
      }
    </div>
    <TripActions line={line}/>
  </li>
}
