// The buttons beside a trip, wherever it's listed.
import calls
import icons { Icon }
import widgets/dialog
import widgets/menus
import ../../share/trip { TripLine }
import ../../share/words { span_text }
import ../../src/trips
import ./trip_forms { CorrectTripDialog }

pub view TripActions(line: TripLine) {
  live decision = calls.deciding_on(line.version)
  live readings = span_text(line.span)
  var is_correcting = false

  action delete() {
    skip if running

    if await dialog.confirm(
      "Delete your trip from {@readings}?",
      accept: "Delete it",
      is_destructive: true,
    ) {
      await Server.trips.delete(@decision.seen)
    }
  }

  if line.may_change {
    <menus.Menu class="ghost icon small" aria-label="More for {@readings}">
      view label() { <Icon name={icons.ellipsis}/> }
      <menus.MenuItem on.click={@is_correcting = true}>"Correct"</menus.MenuItem>
      <menus.MenuItem on.click={delete()}>"Delete"</menus.MenuItem>
    </menus.Menu>
  }
  if @is_correcting {
    <CorrectTripDialog line={line} on.close={@is_correcting = false}/>
  }
}
