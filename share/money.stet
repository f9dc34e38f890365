// What private miles cost. Every amount is in pence.
import time { YearMonth }

// Whole pence a private mile.
pub type Rate = Int where 0 <= it <= 999, "Enter whole pence, from 0 to 999."

type Pounds = Decimal(2)

// For payroll, which wants the number alone.
pub fn pounds(pence: Int) -> Text { "{Pounds.units(pence)}" }

expect pounds(450) == "4.50" and pounds(-5) == "-0.05" and pounds(0) == "0.00"
expect pounds(123_456_789) == "1234567.89"

// A driver's private miles on one car's sheet for one month. Below zero, they're being refunded.
pub data Charge { driver_id: Text, car_id: Text, month: YearMonth, rate: Rate, miles: Int }

pub fn Charge.pence(self) -> Int { @miles * @rate }

pub spec fn pence_of(charges: [Charge], driver_id: Str) -> Int {
  charges.sum(it => it.pence_for(driver_id))
}

pub spec fn Charge.pence_for(self, driver_id: Str) -> Int {
  if @driver_id == driver_id { @miles * @rate } else { 0 }
}

// One driver's part of a month's statement. Its charges for earlier months are the adjustments.
pub data Bill { month: YearMonth, driver_id: Text, charges: List<Charge> = [] }

pub fn Bill.private_miles(self) -> Int {
  @charges.sum(it => if it.month == @month { it.miles } else { 0 })
}

pub fn Bill.charge(self) -> Int {
  @charges.sum(it => if it.month == @month { it.pence() } else { 0 })
}

pub fn Bill.adjustments(self) -> Int {
  claim @charges.any(it => it.month == @month) or result == @charges.sum(it => it.miles * it.rate)

  @charges.sum(it => if it.month == @month { 0 } else { it.pence() })
}

pub fn Bill.total(self) -> Int {
  claim result == @charges.sum(it => it.miles * it.rate)

  @charge() + @adjustments()
}

// Returns a statement's lines.
pub fn bills(month: YearMonth, charges: [Charge]) -> List<Bill> {
  // A driver has one line at most, and its total is all that they're charged.
  claim every j in 0..result.size {
    every i in 0..j { result[i].driver_id != result[j].driver_id }
  }

  claim every bill in result {
    bill.month == month
      and bill.charges == charges.filter(it => it.driver_id == bill.driver_id)
      and not bill.charges.is_empty()
  }

  // Someone who has no line has no miles that month, and nothing to pay or be refunded.
  claim every charge in charges {
    (any bill in result { bill.driver_id == charge.driver_id })
      or (charge.month != month and pence_of(charges, charge.driver_id) == 0)
  }

  var by_driver = Map<Text, Bill>()
  for done, charge in charges {
    invariant every earlier in charges[..done] { by_driver.has(earlier.driver_id) }
    invariant every id, bill in by_driver {
      (bill.month, bill.driver_id) == (month, id)
        and bill.charges == charges[..done].filter(it => it.driver_id == id)
        and not bill.charges.is_empty()
    }

    edit bill =
      by_driver.get_or_insert(charge.driver_id, Bill { month, driver_id: charge.driver_id })
    bill.charges.push(charge)
  }

  prove every id, bill in by_driver {
    pence_of(charges, id) == bill.charges.sum(it => it.miles * it.rate)
  }

  by_driver.values()
    .filter(bill => bill.charges.any(it => it.month == month) or bill.adjustments() != 0)
}
