// What private miles cost. Every amount is in pence.
import time { YearMonth }

// Whole pence a private mile.
pub type Rate = Int where 0 <= it <= 999, "Enter whole pence, from 0 to 999."

type Pounds = Decimal(2)

// For payroll, which wants the number alone.
pub fn pounds(pence: Int) -> Text { "{Pounds.units(pence)}" }

expect pounds(450) == "4.50" and pounds(-5) == "-0.05" and pounds(0) == "0.00"
expect pounds(123_456_789) == "1234567.89"

// A driver's private miles on one car's sheet for one month. Below zero, they're being refunded.
pub data Charge { driver_id: Text, car_id: Text, month: YearMonth, rate: Rate, miles: Int }

pub fn Charge.pence(self) -> Int { @miles * @rate }

// One driver's part of a month's statement. Its charges for earlier months are the adjustments.
pub data Bill { month: YearMonth, driver_id: Text, charges: List<Charge> = [] }

pub fn Bill.private_miles(self) -> Int {
  @charges.sum(it => if it.month == @month { it.miles } else { 0 })
}

pub fn Bill.charge(self) -> Int {
  @charges.sum(it => if it.month == @month { it.pence() } else { 0 })
}

pub fn Bill.adjustments(self) -> Int {
  @charges.sum(it => if it.month == @month { 0 } else { it.pence() })
}

pub fn Bill.total(self) -> Int { @charge() + @adjustments() }

// Returns a statement's lines.
pub fn bills(month: YearMonth, charges: [Charge]) -> List<Bill> {
  var by_driver = Map<Text, Bill>()
  for charge in charges {
    edit bill =
      by_driver.get_or_insert(charge.driver_id, Bill { month, driver_id: charge.driver_id })
    bill.charges.push(charge)
  }

  by_driver.values()
    .filter(bill => bill.charges.any(it => it.month == month) or bill.adjustments() != 0)
}
