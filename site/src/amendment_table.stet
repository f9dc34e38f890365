// Amendments to closed months, wherever they're listed.
import fields
import icons { Icon }
import extra/data_table { Table, actions_column, column }
import ../../share/amendment_line { AmendmentLine, Outcome }
import ../../share/words { month_text, span_text }
import ../../src/amendments
import ../../src/review
import ./amendment_forms { DeclineDialog, SwitchButton }

// The table sorts by these fields.
data AmendmentRecord {
  driver: Text,
  sheet: Text,
  request: Text,
  miles: Int,
  reason: Text,
  outcome: Text,
  line: AmendmentLine,
}

AmendmentRecord is fields.Fields

fn record_of(line: AmendmentLine) -> AmendmentRecord {
  AmendmentRecord {
    driver: line.driver,
    sheet: "{line.car}, {month_text(line.month)}",
    request: match line.kind {
      :takeover => "Take over {span_text(line.span)} as {line.usage.name}"
      :switch => "Switch {span_text(line.span)} to {line.usage.name}"
    },
    miles: line.span.miles(),
    reason: line.reason else "",
    outcome: line.outcome.label,
    line,
  }
}

// `without` is a column that would be the same on every row. With no lines, nothing is drawn.
pub view AmendmentTable(title: Str, lines: [AmendmentLine], without: Str) {
  live columns = [
    column("driver", "Driver", cell_class: "name"),
    column("sheet", "Sheet", cell_class: "wrap"),
    column("request", "Request", cell_class: "wrap"),
    column("miles", "Miles"),
    column("reason", "Reason", cell_class: "wrap"),
    column("outcome", "Outcome", cell_class: "wrap"),
    actions_column("Actions", width: 190),
  ].filter(it => it.field != without)
  live table = data_table.table(lines.map(record_of), record => record.line.id, @columns)

  if not lines.is_empty() {
    <h2>{title}</h2>
    <Table table={@table} label={title} class="amendments listing in-pane">
      view cell(record, field) {
        match field {
          "sheet" => <a href="/cars/{record.line.car_id}/{record.line.month}">{record.sheet}</a>
          "miles" => "{record.miles.with_commas()}"
          "outcome" => <OutcomeMark line={record.line}/>
          "actions" => <div class="row-actions"><AmendmentActions line={record.line}/></div>
          else => "{@table.cell_text(record, field)}"
        }
      }
    </Table>
    if @table.page_count > 1 { <data_table.Footer table={@table}/> }
  }
}

table outcome_tone(outcome: Outcome) -> Literal {
  :waiting  => "muted"
  :approved => "success"
  :declined => "danger"
}

view OutcomeMark(line: AmendmentLine) {
  <div>
    <span class="status {outcome_tone(line.outcome)}">
      {line.outcome.label}
      if line.clerk is some(clerk) { " by {clerk}" }
    </span>
    if line.decline_reason is some(reason) { <div class="muted">"“{reason}”"</div> }
  </div>
}

view AmendmentActions(line: AmendmentLine) {
  live readings = span_text(line.span)
  var is_declining = false

  if line.may_decide {
    <button
      class="small"
      aria-label="Approve {@readings}"
      on.click={await Server.review.approve(line.id)}
    >
      <Icon name={icons.check}/>"Approve"
    </button>
    <button class="small" aria-label="Decline {@readings}" on.click={@is_declining = true}>
      "Decline"
    </button>
  }
  if line.may_withdraw {
    <button
      class="small"
      aria-label="Withdraw {@readings}"
      on.click={await Server.amendments.withdraw(line.id)}
    >
      "Withdraw"
    </button>
  }
  <SwitchButton id={line.id} span={line.span} to={line.may_switch_to}/>
  if @is_declining {
    <DeclineDialog line={line} on.close={@is_declining = false}/>
  }
}
