// Odometer readings, which are in whole miles.

// An odometer has six digits.
pub type Reading = Int where 0 <= it <= 999_999, "Enter whole miles, from 0 to 999,999."
