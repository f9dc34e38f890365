// Small pieces that several screens draw.
import ../../share/trip { Status, TripLine }

pub view Odometer(reading: Int) {
  <span class="odometer" role="img" aria-label="Odometer: {reading.with_commas()} miles">
    for i, digit in reading.zero_pad(6).bytes key i { <span>"{Char(digit)}"</span> }
  </span>
}

pub view Plate(text: Str) { <span class="plate">{text}</span> }

table status_tone(status: Status) -> Literal {
  :waiting  => "muted"
  :accepted => "success"
  :returned => "danger"
}

pub view StatusMark(line: TripLine) {
  live status = line.version.status

  <span
    class="status {status_tone(@status)}"
    tabindex={if line.clerk is not none { 0 }}
    data-tip={line.clerk.map(clerk => "{@status.label} by {clerk}")}
  >
    {@status.label}
  </span>
}

// A figure for a `stats` list.
pub view Stat(label: Str, count: Int) {
  <div><dt>{label}</dt><dd>{count.with_commas()}</dd></div>
}
