// Costs are exact, to four places, since a clip or a washer is priced in fractions of a cent.

pub type Amount = Decimal(4)

pub table Currency | code: Str {
  usd              | "USD"
  eur              | "EUR"
  gbp              | "GBP"
  cad              | "CAD"
  mxn              | "MXN"
  jpy              | "JPY"
  cny              | "CNY"
}

// These three limits keep an assembly's total within an Amount.
pub const max_parts = 500

pub type UnitCost = Amount where 0 < it <= 10_000_000, "Enter a cost above 0 and up to 10,000,000."

pub type Quantity = Int where 1 <= it <= 10_000, "Enter a whole quantity from 1 to 10,000."

// What a part adds to its assembly, in an Amount's units.
pub type Cost = Int where 1 <= it <= 1_000_000_000_000_000
