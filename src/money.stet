// Exact amounts of money, in the road's one currency.

pub type Money = Decimal(2)

// The upper limit leaves room to add up more links than could fit in memory.
pub type Price = Money where 0 <= it <= 10_000_000

pub fn parse_price(text: Str) -> Price? { Price.of(try Money.read(text)) }

test "a price is a whole number of cents, and is never rounded" {
  expect parse_price("2.5") == 2.50 and parse_price("0") == 0
  expect parse_price("10000000") == 10_000_000
  expect parse_price(each("", "free", "-0.01", "1.005", "10000000.01", "$1")) is none
}
