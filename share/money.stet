// What private miles cost.

// Whole pence a private mile.
pub type Rate = Int where 0 <= it <= 999, "Enter whole pence, from 0 to 999."
