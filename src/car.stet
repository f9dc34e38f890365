// A pool car, as it's saved.
import time { YearMonth }
import ../share/miles { Reading }

pub type CarName = Text
  where not it.is_blank() and it.char_count() <= 40, "Enter a name of up to 40 characters."

pub type Plate = Text
  where not it.is_blank() and it.char_count() <= 12, "Enter a plate of up to 12 characters."

// The car's log begins in `first_month`, at `first_reading`.
pub data Car { name: CarName, plate: Plate, first_month: YearMonth, first_reading: Reading }
