// The menu that takes a screen to another month.
import icons { Icon }
import time { YearMonth }
import widgets/menus
import ../../share/words { month_text }

// Lists `months` in the order that they're given, each as a link to its `address`.
pub view MonthMenu(shown: YearMonth, months: [YearMonth], address: fn(YearMonth) -> Href) {
  <menus.Menu>
    view label() { <Icon name={icons.calendar}/>{month_text(shown)} }
    for month in months key "{month}" {
      <menus.MenuLink href={address(month)}>{month_text(month)}</menus.MenuLink>
    }
  </menus.Menu>
}
