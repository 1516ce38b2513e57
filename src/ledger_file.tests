// The ledger after README.md's split and ack, as earlier builds saved it with and without a
// checksum.
const checked: [u8] = embed "golden/checked.ledger"
const unchecked: [u8] = embed "golden/unchecked.ledger"

// The ledger after its follow-up too, from before there were withdrawals.
const stamped: [u8] = embed "golden/stamped.ledger"

// The ledger once that follow-up was rejected and withdrawn, from before there were line ends.
const withdrawn: [u8] = embed "golden/withdrawn.ledger"

// The same with CR LF for the follow-up, as it's saved now.
const crlf: [u8] = embed "golden/crlf.ledger"

test "an earlier build's ledger is read only if it has a checksum" {
  ledger = decode(checked) else panic("it's intact")
  expect ledger.heading.submission == "PAY26-29115c56"
  expect decode(unchecked) is none
}

test "a ledger keeps each part's submission, and is saved as the same bytes" {
  ledger = decode(crlf) else panic("it's intact")
  expect ledger.parts.map(part => part.submission) == [none, none, none, "PAY26-a1a823dc"]
  expect ledger.withdrawals.keys() == ["S4", "S2"] and ledger.withdrawals["S2"] == "not ours"
  expect ledger.line_ends == :crlf and encode(ledger) == crlf
}

test "a ledger from before there were line ends has LF" {
  ledger = decode(withdrawn) else panic("it's intact")
  expect ledger.parts.map(part => part.submission) == [none, none, none, "PAY26-3014d2a2"]
  expect ledger.withdrawals.keys() == ["S4", "S2"] and ledger.withdrawals["S2"] == "not ours"
  expect ledger.line_ends == :lf and decode(encode(ledger)) == ledger
}

test "a ledger from before there were withdrawals has none" {
  ledger = decode(stamped) else panic("it's intact")
  expect ledger.parts.map(part => part.submission) == [none, none, none, "PAY26-3014d2a2"]
  expect ledger.withdrawals.is_empty() and decode(encode(ledger)) == ledger
}

test "a ledger with any bit flipped is refused" {
  for at in 0..checked.size {
    for bit in 0..8 {
      var damaged = copy checked
      damaged[at] ^= u8(1 << bit)
      expect decode(damaged) is none
    }
  }
}

test "a ledger that has lost or gained bytes is refused" {
  for at in 0..checked.size {
    expect decode(checked[..at]) is none
    expect decode(checked[at + 1..]) is none
    expect decode(concat([checked[..at], checked[at + 1..]])) is none
    expect decode(concat([checked[..at + 1], checked[at..]])) is none
  }
}
