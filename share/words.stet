// How the page and the server's messages write things, so that they agree.
import time { Date, YearMonth }
import zone
import ./miles { Span }

pub fn month_text(month: YearMonth) -> Text {
  zone.format("%B %Y", month.first_day().start_of_day())
}

pub fn day_text(day: Date) -> Text { zone.format("%b %-d", day.start_of_day()) }

pub fn miles_text(count: Int) -> Text {
  if count == 1 { "1 mile" } else { "{count.with_commas()} miles" }
}

pub fn span_text(span: Span) -> Text { "{span.start.with_commas()} to {span.end.with_commas()}" }

pub fn split_range_text(trip: Span) -> Text {
  (lowest, highest) = ((trip.start + 1).with_commas(), (trip.end - 1).with_commas())
  "The trip runs from {span_text(trip)}, so enter a whole number from {lowest} to {highest}."
}

expect month_text(YearMonth { year: 2027, month: 2 }) == "February 2027"
expect miles_text(1) == "1 mile" and miles_text(1200) == "1,200 miles"
