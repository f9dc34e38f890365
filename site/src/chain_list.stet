// A sheet's rows, down the odometer.
import avatar { Avatar }
import icons { Icon }
import time { Date, YearMonth }
import ../../share/miles { Span }
import ../../share/sheet_rows { Row, Sides, WriteOffLine }
import ../../share/trip { TripLine }
import ../../share/words { day_text, miles_text, span_text }
import ../../src/sheets { SheetPage }
import ./neighbors { gap_sentence, overlap_sentence }
import ./parts { StatusMark }
import ./strip { tone }
import ./trip_actions { TripActions }
import ./trip_forms { ClaimDialog }

pub view ChainList(sheet: SheetPage) {
  // A gap's form outlives its row, so that it can say who got there first.
  var claiming: (Span, Date)? = none

  <ol class="chain">
    for row in sheet.rows {
      <li class={tone(row)} tabindex="-1">
        <div class="readings">
          <span>{row.span.start.with_commas()}</span>
          <span class="sr-only">" to "</span>
          <span>{row.span.end.with_commas()}</span>
        </div>
        <span class="rail paint {tone(row)}"></span>
        <div class="body">
          match row.content {
            :trip(line) => <TripRow sheet={sheet} line={line}/>
            :write_off(line) => <WriteOffRow row={row} line={line}/>
            :gap(sides) => <GapRow
              row={row}
              sides={sides}
              on.claim={@claiming = (row.span, likely_date(sides, sheet.month))}
            />
            :overlap(sides) => <OverlapRow row={row} sides={sides}/>
          }
        </div>
      </li>
    }
  </ol>
  if @claiming is some((gap, date)) {
    <ClaimDialog car_id={sheet.car_id} gap={gap} date={date} on.close={@claiming = none}/>
  }
}

// A gap was driven between its neighbors, so this takes the date of one that's in the month.
fn likely_date(sides: Sides, month: YearMonth) -> Date {
  dates = [sides.before, sides.after].filter_map(side => side?.date)
  dates.first_where(date => date.year_month() == month) else month.first_day()
}

view TripRow(sheet: SheetPage, line: TripLine) {
  live details = line.version.details

  <Avatar name={line.driver} class="wide-only"/>
  <div class="words">
    <p class="title">
      <strong>{line.driver}</strong>
      " · {miles_text(line.span.miles())}, {@details.usage.name}"
    </p>
    <p class="detail">
      {day_text(@details.date)}
      if line.is_claim { " · Claimed from a gap" }
      if not @details.note.is_blank() { " · {@details.note}" }
    </p>
    if @details.date.year_month() != sheet.month {
      <span class="badge warning">"Dated in another month"</span>
    }
  </div>
  <div class="actions"><StatusMark line={line}/><TripActions line={line}/></div>
}

view WriteOffRow(row: Row, line: WriteOffLine) {
  <span class="mark wide-only"><Icon name={icons.eraser}/></span>
  <div class="words">
    <p class="title"><strong>"{miles_text(row.span.miles())} written off"</strong></p>
    <p class="detail">"By {line.clerk} · {line.reason}"</p>
  </div>
}

view GapRow(row: Row, sides: Sides, on.claim) {
  <span class="mark wide-only"><Icon name={icons.search}/></span>
  <div class="words">
    <p class="title"><strong>"{miles_text(row.span.miles())} unclaimed"</strong></p>
    <p class="detail">{gap_sentence(sides)}</p>
  </div>
  <div class="actions">
    <button
      class="small"
      aria-label="Claim the gap from {span_text(row.span)}"
      on.click={on.claim()}
    >
      "Claim"
    </button>
  </div>
}

view OverlapRow(row: Row, sides: Sides) {
  <span class="mark wide-only"><Icon name={icons.triangle_alert}/></span>
  <div class="words">
    <p class="title"><strong>"{miles_text(row.span.miles())} logged twice"</strong></p>
    <p class="detail">{overlap_sentence(sides)}</p>
  </div>
}
