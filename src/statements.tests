import ./samples { sample }

test "totals count the statements and add up each kind of amount" {
  totals = Totals.of([sample("Ann", wages: 0.07, details: 2), sample("Ben", wages: 19.99)])
  expect totals.fields() == ["2", "20.06", "0.20", "2.50"]
  expect Totals.of([]).fields() == ["0", "0.00", "0.00", "0.00"]
}

test "a total may be larger than any one amount can be" {
  largest = sample("Ann", wages: Money.units(Int.max_value()))
  expect Totals.of([largest, largest]).fields()[1] == "184467440737095516.14"
}

test "a total is spelled as an amount is" (amount: Money) {
  expect cents_text(amount.units) == amount.text()
}

expect cents_text(-5) == "-0.05"
