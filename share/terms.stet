// What an offer says, in the types that the server and the page both use.

pub type Money = Decimal(2)

// A form shows the message that follows each `where`.
pub type Price = Money where 0.01 <= it <= 1_000, "Enter a price from £0.01 to £1,000."

pub type Kilograms = Int
  where 1 <= it <= 10_000_000, "Enter a whole number of kilograms, from 1 to 10,000,000."

pub type Side = lease_out | take_on

// `limit` is for one kilogram. It's the least that they'd lease out for, or the most that they'd
// pay to take on.
pub data Terms { side: Side, kilograms: Kilograms, limit: Price }

pub fn Terms.accepts(self, price: Price) -> Bool {
  match @side {
    :lease_out => price >= @limit
    :take_on => price <= @limit
  }
}
