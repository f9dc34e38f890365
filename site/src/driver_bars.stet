// Who drove how far on a sheet.
import ../../share/sheet_rows { Row, miles_by_driver }
import ../../share/words { miles_text }
import ./strip { percent }

pub view DriverBars(rows: [Row]) {
  live drivers = miles_by_driver(rows)
  live most = @drivers.first()?.total else 0

  if not @drivers.is_empty() {
    <div class="card stack">
      <h2>"Miles by driver"</h2>
      for driver in @drivers {
        split = "{driver.business.with_commas()} business, {driver.private.with_commas()} private"
        <div class="driver">
          <p><span>{driver.name}</span><span class="number">{miles_text(driver.total)}</span></p>
          <div class="bar" role="img" tabindex="0" aria-label={split} data-tip={split}>
            <span class="paint business" style.width="{percent(driver.business, @most)}%"></span>
            <span class="paint private" style.width="{percent(driver.private, @most)}%"></span>
          </div>
        </div>
      }
    </div>
  }
}
