// What stands between a month and its closing. The page lists it, and a refusal quotes it.
import time { YearMonth }
import ./miles { Reading, Span, max_likely_miles }
import ./words { miles_text, month_text, span_text }

// `open_before` is an earlier month that has to close first. `is_last` says that the car's log ends
// with this month. `very_long` has the trips and write-offs that the month-end reading has to
// reach.
pub data Readiness {
  month: YearMonth,
  is_over: Bool,
  open_before: YearMonth?,
  is_last: Bool,
  end_reading: Reading?,
  very_long: List<Span>,
  gaps: Int,
  overlaps: Int,
  waiting: Int,
}

pub data Check { is_done: Bool, text: Text }

pub fn Readiness.checks(self) -> List<Check> {
  month = month_text(@month)
  var checks: List<Check> = [
    check(@is_over, "{month} is over", "{month} isn't over yet"),
    check(@gaps == 0, "No gaps", "{@gaps.with_noun("gap", "gaps")} to claim or write off"),
    check(@overlaps == 0, "No overlaps", "{@overlaps.with_noun("overlap", "overlaps")} to correct"),
    check(
      @waiting == 0,
      "No trips waiting",
      "{@waiting.with_noun("trip", "trips")} to accept or return",
    ),
  ]

  if @is_last {
    checks.push(
      check(
        @end_reading is not none,
        "The car's last month has a month-end reading",
        "The car's last month needs a month-end reading",
      )
    )
  }

  checks += @very_long.map(
    span => check(
      @end_reading is some(reading) and span.end <= reading,
      "The month-end reading reaches the end of {span_text(span)}",
      "{span_text(span)} is over {miles_text(max_likely_miles)}, so the month-end reading has to reach its end",
    )
  )

  if @open_before is some(earlier) {
    checks.push(Check { is_done: false, text: "{month_text(earlier)} has to close first" })
  }

  checks
}

fn check(is_done: Bool, if_done: Str, if_not: Str) -> Check {
  Check { is_done, text: if is_done { if_done } else { if_not } }
}

pub fn Readiness.obstacles(self) -> List<Text> {
  claim result.is_empty()
    == (@is_over
      and @open_before is none
      and (@end_reading is not none or not @is_last)
      and (every span in @very_long { span.end <= (@end_reading else 0) })
      and @gaps == 0
      and @overlaps == 0
      and @waiting == 0)

  @checks().filter(it => not it.is_done).map(it => it.text)
}

pub fn Readiness.is_ready(self) -> Bool { @obstacles().is_empty() }
