// Sizes and shrinkage, in exact decimals.

pub type Percent = Decimal(3)

// A negative shrinkage is a material that expands, as plaster does when it sets.
pub type Shrinkage = Percent where -100 <= it < 100
