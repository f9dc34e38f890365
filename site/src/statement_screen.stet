// The pool's statement for a month, before and after it's issued.
import calls
import icons { Icon }
import locale
import router
import time { YearMonth }
import widgets/dialog
import ../../share/words { month_text }
import ../../src/statements { Preview }
import ./bill_table { BillTable }
import ./layout { Shell }
import ./month_menu { MonthMenu }

view StatementScreen(month: YearMonth? = none) at "/statements" in Shell {
  live shown = await Server.statements.show(month)

  <title>"Statement for {month_text(@shown.month)}"</title>
  <header>
    <hgroup>
      <h1>"Statements"</h1>
      <p>
        match @shown.stage {
          :issued(it) => "{it.clerk} issued this on {locale.moment_date(it.at)}."
          :preview(_) => "This is a preview. Drivers see their own lines once it's issued."
        }
      </p>
    </hgroup>
    <a class="button ghost" href="/charges">"My charges"</a>
    <MonthMenu
      shown={@shown.month}
      months={@shown.months}
      address={it => "/statements?month={it}"}
    />
    if @shown.stage is :preview(preview) {
      <IssueButton key="{@shown.month}" month={@shown.month} preview={preview}/>
    } else {
      <a class="button primary" href="/downloads/statements/{@shown.month}" rel="external">
        <Icon name={icons.download}/>"Download CSV"
      </a>
    }
  </header>
  if @shown.stage is :preview(preview) {
    <PreviewNotes month={@shown.month} preview={preview}/>
  }
  if not (@shown.stage is :preview(preview) and not preview.obstacles.is_empty()) {
    <BillTable
      lines={@shown.lines}
      label="Lines"
      empty="Nobody has private miles or adjustments this month."
      without="month"
      sort_by="driver"
    />
  }
}

fn first_warning(month: YearMonth) -> Text {
  before = month_text(month.plus_months(-1) else return "")
  "This is the first statement, so {before} and earlier months will never be charged, and nor will their amendments."
}

view PreviewNotes(month: YearMonth, preview: Preview) {
  if preview.is_first { <p class="alert warning">{first_warning(month)}</p> }
  if preview.waiting_requests > 0 {
    <p class="alert">
      <span>
        <a href="/review">"{preview.waiting_requests.with_noun("request", "requests")} waiting"</a>
        ". These figures have only approved ones, and the rest don't hold the statement up."
      </span>
    </p>
  }
  if not preview.obstacles.is_empty() {
    <div class="card stack">
      <h2>"This statement can't be issued"</h2>
      <ul class="obstacles">
        for i, obstacle in preview.obstacles key i { <li>{obstacle}</li> }
      </ul>
    </div>
  }
}

view IssueButton(month: YearMonth, preview: Preview) {
  live decision = calls.deciding_on(preview.fingerprint)
  live label = "Issue {month_text(month)}"

  <button
    class="primary"
    disabled={not preview.obstacles.is_empty()}
    on.click={
      warning: Text = if preview.is_first { first_warning(month) + " " } else { "" }
      detail =
        "{warning}Its figures can't be changed afterwards, and nor can the rates that it covers."
      if await dialog.confirm("{@label}?", detail: detail, accept: "Issue the statement") {
        await Server.statements.issue(month, @decision.seen)
        router.replace("/statements?month={month}")
      }
    }
  >
    <Icon name={icons.receipt_pound_sterling}/>{@label}
  </button>
}
