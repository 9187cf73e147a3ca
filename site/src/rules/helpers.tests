import ./bank { Bank }
import ./filter { Filter }
import ./measurement { Measurement }
import ./readings

// Filters past the 32nd are left out.
pub fn bank_of(filters: [Filter]) -> Bank {
  var bank = Bank(32)
  for filter in filters { _ = bank.add(filter) }
  bank
}

pub fn measure(text: Str) -> Measurement { Measurement("Test", readings.parse(text).rows) }
