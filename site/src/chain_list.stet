// A sheet's rows, down the odometer.
import avatar { Avatar }
import icons { Icon }
import time { Date, YearMonth }
import ../../share/miles { Span }
import ../../share/sheet_rows { Row, Sides, WriteOffLine }
import ../../share/trip { TripLine }
import ../../share/words { day_text, miles_text, span_text }
import ../../src/months
import ../../src/sheets { Link, SheetPage }
import ./amendment_forms { TakeoverDialog }
import ./month_forms { WriteOffDialog }
import ./neighbors { describe, gap_sentence, overlap_sentence }
import ./parts { StatusMark }
import ./strip { tone }
import ./trip_actions { TripActions }
import ./trip_forms { ClaimDialog }

pub view ChainList(sheet: SheetPage) {
  // A gap's form outlives its row, so that it can say who got there first.
  var claiming: (Span, Date)? = none
  var writing_off: Span? = none

  <ol class="chain">
    for row in sheet.rows {
      <li class={tone(row)} tabindex="-1">
        <div class="readings">
          <span>{row.span.start.with_commas()}</span>
          <span class="sr-only">" to "</span>
          <span>{row.span.end.with_commas()}</span>
        </div>
        <span class="rail paint {tone(row)}"></span>
        <div class="body">
          match row.content {
            :trip(line) => <TripRow sheet={sheet} line={line}/>
            :write_off(line) => <WriteOffRow
              row={row}
              line={line}
              may_undo={sheet.may_settle}
              may_take_over={sheet.closed is not none}
            />
            :gap(sides) => <GapRow
              row={row}
              sides={sides}
              returned={sheet.given_up.filter(trip => trip.span.overlaps(row.span))}
              on.claim={@claiming = (row.span, likely_date(sides, sheet.month))}
              may_write_off={sheet.may_settle}
              on.write_off={@writing_off = row.span}
            />
            :overlap(sides) => <OverlapRow row={row} sides={sides}/>
          }
        </div>
      </li>
    }
  </ol>
  if @claiming is some((gap, date)) {
    <ClaimDialog car_id={sheet.car_id} gap={gap} date={date} on.close={@claiming = none}/>
  }
  if @writing_off is some(gap) {
    <WriteOffDialog sheet={sheet} gap={gap} on.close={@writing_off = none}/>
  }
}

// A gap was driven between its neighbors, so this takes the date of one that's in the month.
fn likely_date(sides: Sides, month: YearMonth) -> Date {
  trips = [sides.before, sides.after].filter(side => side?.driver is not none)
  dates = trips.filter_map(side => side?.date)
  dates.first_where(date => date.year_month() == month) else month.first_day()
}

view TripRow(sheet: SheetPage, line: TripLine) {
  live details = line.version.details

  <Avatar name={line.driver} class="wide-only"/>
  <div class="words">
    <p class="title">
      <strong>{line.driver}</strong>
      " · {miles_text(line.span.miles())}, {@details.usage.name}"
    </p>
    <p class="detail">
      {day_text(@details.date)}
      if line.is_claim { " · Claimed from a gap" }
      if not @details.note.is_blank() { " · {@details.note}" }
    </p>
    if @details.date.year_month() != sheet.month {
      <span class="badge warning">"Dated in another month"</span>
    }
  </div>
  <div class="actions"><StatusMark line={line}/><TripActions line={line}/></div>
}

view WriteOffRow(row: Row, line: WriteOffLine, may_undo: Bool, may_take_over: Bool) {
  var is_taking_over = false

  <span class="mark wide-only"><Icon name={icons.eraser}/></span>
  <div class="words">
    <p class="title"><strong>"{miles_text(row.span.miles())} written off"</strong></p>
    <p class="detail">"By {line.clerk} · {line.reason}"</p>
  </div>
  if may_undo {
    <button
      class="ghost small"
      aria-label="Undo the write-off from {span_text(row.span)}"
      on.click={await Server.months.undo_write_off(row.id)}
    >
      "Undo"
    </button>
  }
  if may_take_over {
    <button
      class="small"
      aria-label="Take over {span_text(row.span)}"
      on.click={@is_taking_over = true}
    >
      "Take over"
    </button>
  }
  if @is_taking_over {
    <TakeoverDialog write_off_id={row.id} span={row.span} on.close={@is_taking_over = false}/>
  }
}

view GapRow(row: Row, sides: Sides, returned: [Link], may_write_off: Bool, on.claim, on.write_off) {
  <span class="mark wide-only"><Icon name={icons.search}/></span>
  <div class="words">
    <p class="title"><strong>"{miles_text(row.span.miles())} unclaimed"</strong></p>
    <p class="detail">{gap_sentence(sides)}</p>
    for i, trip in returned key i {
      <p class="detail">
        "Shares miles with {describe(trip.owner)}, from {span_text(trip.span)}, which was returned"
      </p>
    }
  </div>
  <div class="actions">
    <button
      class="small"
      aria-label="Claim the gap from {span_text(row.span)}"
      on.click={on.claim()}
    >
      "Claim"
    </button>
    if may_write_off {
      <button
        class="small"
        aria-label="Write off the gap from {span_text(row.span)}"
        on.click={on.write_off()}
      >
        "Write off"
      </button>
    }
  </div>
}

view OverlapRow(row: Row, sides: Sides) {
  <span class="mark wide-only"><Icon name={icons.triangle_alert}/></span>
  <div class="words">
    <p class="title"><strong>"{miles_text(row.span.miles())} logged twice"</strong></p>
    <p class="detail">{overlap_sentence(sides)}</p>
  </div>
}
