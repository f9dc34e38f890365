// Draws a stretch of the odometer to scale, colored by what its miles were for.
import ../../share/sheet_rows { Row, Totals }
import ../../share/words { miles_text, span_text }

// The class that gives a row its color, in style.css.
pub fn tone(row: Row) -> Literal {
  match row.content {
    :trip(line) => if line.version.details.usage is :business { "business" } else { "private" }
    :write_off(_) => "written-off"
    :gap(_) => "gap"
    :overlap(_) => "overlap"
  }
}

fn summary(row: Row) -> Text {
  what: Text = match row.content {
    :trip(line) => "{line.driver}, {line.version.details.usage.name}"
    :write_off(_) => "Written off"
    :gap(_) => "Unclaimed"
    :overlap(_) => "Logged twice"
  }

  "{what}: {miles_text(row.span.miles())}, {span_text(row.span)}"
}

pub fn percent(part: Int, whole: Int) -> F64 {
  if whole == 0 { 0.0 } else { (F64(part) * 10_000.0 / F64(whole)).round() / 100.0 }
}

pub view Strip(rows: [Row], first: Int, last: Int) {
  <div
    class="strip"
    role="img"
    aria-label="The odometer from {first.with_commas()} to {last.with_commas()}"
  >
    for row in rows {
      <span
        class="paint {tone(row)}"
        style.inset-inline-start="{percent(row.span.start - first, last - first)}%"
        style.width="{percent(row.span.miles(), last - first)}%"
        data-tip={summary(row)}
      ></span>
    }
  </div>
}

// The totals, which are also the key to the colors.
pub view Legend(totals: Totals) {
  <dl class="legend">
    <Figure label="Business" paint="business" miles={totals.business}/>
    <Figure label="Private" paint="private" miles={totals.private}/>
    <Figure label="Written off" paint="written-off" miles={totals.written_off}/>
    <Figure label="Unclaimed" paint="gap" miles={totals.unclaimed}/>
    <Figure label="Logged twice" paint="overlap" miles={totals.overlapping}/>
  </dl>
}

view Figure(label: Str, paint: Literal, miles: Int) {
  <div>
    <dt><span class="swatch paint {paint}"></span>{label}</dt>
    <dd class.muted={miles == 0}>{miles.with_commas()}<small>" mi"</small></dd>
  </div>
}
