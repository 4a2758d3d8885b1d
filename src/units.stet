// The numbers that the library counts in. Money is in the bakery's own currency.

pub type Loaves = Int where it >= 0
pub type Minutes = Int where it >= 0

// A cost for each loaf is often a fraction of a cent, so costs have more places than charges do.
pub type ExactAmount = Decimal(4)
pub type Cost = ExactAmount where it >= 0

pub type Amount = Decimal(2)
pub type Charge = Amount where it >= 0
