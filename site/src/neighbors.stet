// Says who is on either side of a gap or an overlap.
import ../../share/sheet_rows { Neighbor, Sides }
import ../../share/words { day_text }

pub fn describe(neighbor: Neighbor) -> Text {
  driver = neighbor.driver else return "a write-off"
  whose: Text = if neighbor.is_mine { "your" } else { "{driver}'s" }
  "{whose} trip on {day_text(neighbor.date)}"
}

pub fn gap_sentence(sides: Sides) -> Text {
  match (sides.before, sides.after) {
    (some(before), some(after)) => "Between {describe(before)} and {describe(after)}"
    (some(before), none) => "After {describe(before)}"
    (none, some(after)) => "Before {describe(after)}"
    (none, none) => "Since the opening reading"
  }
}

pub fn overlap_sentence(sides: Sides) -> Text {
  "In both " + [sides.before, sides.after].filter_map(side => side.map(describe)).join(" and ")
}
