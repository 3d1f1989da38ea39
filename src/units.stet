// The hours that requirements and courses are both written in.

// A number of hours, exact to the hundredth.
pub type Amount = Decimal(2)

// The hours of one course or one requirement. A million is over a century without sleep, and the
// bound keeps hundredths within the 32 bits that flows.stet has for them.
pub type Hours = Amount where 0 <= it <= 1_000_000
