// What stands between a month and its closing. The page lists it, and a refusal quotes it.
import time { YearMonth }
import ./words { month_text }

// `open_before` is an earlier month that has to close first. `is_last` says that the car's log ends
// with this month.
pub data Readiness {
  month: YearMonth,
  is_over: Bool,
  open_before: YearMonth?,
  is_last: Bool,
  has_end_reading: Bool,
  gaps: Int,
  overlaps: Int,
  waiting: Int,
}

pub data Check { is_done: Bool, text: Text }

pub fn Readiness.checks(self) -> List<Check> {
  month = month_text(@month)
  var checks: List<Check> = [
    check(@is_over, "{month} is over", "{month} isn't over yet"),
    check(@gaps == 0, "No gaps", "{@gaps.with_noun("gap", "gaps")} to claim or write off"),
    check(@overlaps == 0, "No overlaps", "{@overlaps.with_noun("overlap", "overlaps")} to correct"),
    check(
      @waiting == 0,
      "No trips waiting",
      "{@waiting.with_noun("trip", "trips")} to accept or return",
    ),
  ]

  if @is_last {
    checks.push(
      check(
        @has_end_reading,
        "The car's last month has a month-end reading",
        "The car's last month needs a month-end reading",
      )
    )
  }

  if @open_before is some(earlier) {
    checks.push(Check { is_done: false, text: "{month_text(earlier)} has to close first" })
  }

  checks
}

fn check(is_done: Bool, if_done: Str, if_not: Str) -> Check {
  Check { is_done, text: if is_done { if_done } else { if_not } }
}

pub fn Readiness.obstacles(self) -> List<Text> {
  claim result.is_empty()
    == (@is_over
      and @open_before is none
      and (@has_end_reading or not @is_last)
      and @gaps == 0
      and @overlaps == 0
      and @waiting == 0)

  @checks().filter(it => not it.is_done).map(it => it.text)
}

pub fn Readiness.is_ready(self) -> Bool { @obstacles().is_empty() }
