// An issued statement, as it's saved.
import time { YearMonth }
import ../share/money { Charge }

// The latest of a car's months that a statement covers.
pub data Cover { car_id: Text, through: YearMonth }

pub data Statement { charges: List<Charge>, covers: List<Cover>, clerk_id: Text, at: Moment }
