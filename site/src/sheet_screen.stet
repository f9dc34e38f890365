// One month of one car.
import icons { Icon }
import time { YearMonth }
import ../../share/sheet_rows { add_up }
import ../../share/words { miles_text, month_text }
import ../../src/sheets { SheetPage }
import ./amendment_table { AmendmentTable }
import ./chain_list { ChainList }
import ./driver_bars { DriverBars }
import ./layout { Shell }
import ./month_menu { MonthMenu }
import ./month_panel { MonthPanel }
import ./parts { Odometer, Plate }
import ./rate_card { RateCard }
import ./strip { Legend, Strip }
import ./trip_actions { ReturnedTrip }
import ./trip_forms { LogTripDialog }

view SheetScreen(car_id: Text, month: YearMonth) at "/cars/{car_id}/{month}" in Shell {
  live sheet = await Server.sheets.show(car_id, month)
  var is_logging = false

  <title>"{@sheet.car}, {month_text(month)}"</title>
  <header>
    <div class="row name"><h1>{@sheet.car}</h1><Plate text={@sheet.plate}/></div>
    <MonthPicker sheet={@sheet}/>
    <button class="primary" on.click={@is_logging = true}>
      <Icon name={icons.plus}/>"Log a trip"
    </button>
  </header>
  if @is_logging {
    <LogTripDialog car_id={car_id} car={@sheet.car} on.close={@is_logging = false}/>
  }
  <Summary sheet={@sheet}/>
  <div class="sheet">
    <Log sheet={@sheet}/>
    <aside class="stack">
      <MonthPanel sheet={@sheet}/>
      <RateCard sheet={@sheet}/>
      <DriverBars rows={@sheet.rows}/>
    </aside>
  </div>
  <AmendmentTable title="Amendments" lines={@sheet.amendments} without="sheet"/>
}

view Log(sheet: SheetPage) {
  <div class="stack">
    if not sheet.returned.is_empty() {
      <div class="card slim">
        <ul class="list">
          for line in sheet.returned key line.version.id { <ReturnedTrip line={line}/> }
        </ul>
      </div>
    }
    if sheet.rows.is_empty() {
      <div class="empty">
        <Icon name={icons.route}/>
        <p>"No miles have been logged for {month_text(sheet.month)}."</p>
      </div>
    } else {
      <ChainList sheet={sheet}/>
    }
  </div>
}

view MonthPicker(sheet: SheetPage) {
  live earlier = sheet.months.last_where(month => month < sheet.month)
  live later = sheet.months.first_where(month => month > sheet.month)

  <div class="row months">
    if @earlier is some(month) {
      <a class="button ghost icon" href="/cars/{sheet.car_id}/{month}" aria-label="Previous month">
        <Icon name={icons.chevron_left}/>
      </a>
    }
    <MonthMenu
      shown={sheet.month}
      months={sheet.months.reversed()}
      address={it => "/cars/{sheet.car_id}/{it}"}
    />
    if @later is some(month) {
      <a class="button ghost icon" href="/cars/{sheet.car_id}/{month}" aria-label="Next month">
        <Icon name={icons.chevron_right}/>
      </a>
    }
  </div>
}

view Summary(sheet: SheetPage) {
  <div class="card stack">
    <div class="ends">
      <div><small>"First reading"</small><Odometer reading={sheet.first}/></div>
      <p class="driven">{miles_text(sheet.last - sheet.first)}</p>
      <div><small>"Last reading"</small><Odometer reading={sheet.last}/></div>
    </div>
    <Strip rows={sheet.rows} first={sheet.first} last={sheet.last}/>
    <Legend totals={add_up(sheet.rows)}/>
  </div>
}
