import ./samples { bolt, sample, second_half }

fn heading() -> Heading { Heading { submission: "F1", year: 2026 } }

fn texts(statements: [Statement], limit: Int, line_ends: LineEnds = :lf) -> List<Text> {
  divide(statements, heading(), 1, limit, line_ends).map(part => part.text)
}

const acme_headers = "EMPLOYER|11-111|Acme Tools\nPERIOD|2026-01-01|2026-06-30\n"

test "each part restates its context and ends with its own totals" {
  expect texts([sample("Ann"), sample("Ben"), sample("Cy", details: 1)], 170) == [
    "PART|F1|1|2026\n{acme_headers}EMPLOYEE|rAnn|tAnn|Ann|100.00|0.10\n"
      + "EMPLOYEE|rBen|tBen|Ben|100.00|0.10\nTOTAL|2|200.00|0.20|0.00\n",
    "PART|F1|2|2026\n{acme_headers}EMPLOYEE|rCy|tCy|Cy|100.00|0.10\n"
      + "DETAIL|TIPS|1.25\nTOTAL|1|100.00|0.10|1.25\n",
  ]
}

test "a header is written when it changes, and a new employer restates the period" {
  statements = [
    sample("Ann"),
    sample("Ben", period: second_half()),
    sample("Cy", bolt(), second_half()),
  ]
  expect texts(statements, 1000) == [
    """
      PART|F1|1|2026
      EMPLOYER|11-111|Acme Tools
      PERIOD|2026-01-01|2026-06-30
      EMPLOYEE|rAnn|tAnn|Ann|100.00|0.10
      PERIOD|2026-07-01|2026-12-31
      EMPLOYEE|rBen|tBen|Ben|100.00|0.10
      EMPLOYER|22-222|Bolt Café
      PERIOD|2026-07-01|2026-12-31
      EMPLOYEE|rCy|tCy|Cy|100.00|0.10
      TOTAL|3|300.00|0.30|0.00

      """,
  ]
}

test "with crlf, every kind of record ends with CR LF" {
  expect texts([sample("Cy", details: 1)], 1000, :crlf) == [
    "PART|F1|1|2026\r\nEMPLOYER|11-111|Acme Tools\r\nPERIOD|2026-01-01|2026-06-30\r\n"
      + "EMPLOYEE|rCy|tCy|Cy|100.00|0.10\r\nDETAIL|TIPS|1.25\r\nTOTAL|1|100.00|0.10|1.25\r\n",
  ]
}

test "a part may be exactly as large as the limit, which counts bytes" {
  // Together these make the wages one digit longer, and the é takes two bytes.
  statements = [
    sample("Ann", bolt(), wages: 999.99),
    sample("Ben", bolt(), wages: 0.01, details: 3),
  ]
  line_ends = each(LineEnds.all)
  size = texts(statements, 1000, line_ends)[0].size
  expect texts(statements, size, line_ends).size == 1
  expect divide(statements, heading(), 1, size - 1, line_ends).map(part => part.statements.size)
    == [1, 1]
}

test "a statement that can't fit is refused, and not split" {
  large = sample("Ben", details: 3)
  expect texts([sample("Ann"), large], 181) fails TooLarge { statement: _, size: 182, limit: 181 }
  expect texts([sample("Ann"), large], 182).size == 2
}

test "each CR counts toward the limit" {
  large = sample("Ben", details: 3)  // Its part has eight records, and 182 bytes with LF.
  expect texts([large], 189, :crlf) fails TooLarge { statement: _, size: 190, limit: 189 }
  expect texts([large], 190, :crlf).size == 1
}

test "a longer part number counts toward the limit" {
  size = texts([sample("Ann")], 1000)[0].size
  expect divide([sample("Ann"), sample("Ben")], heading(), 8, size, :lf).size == 2
  expect divide([sample("Ann"), sample("Ben")], heading(), 9, size, :lf) fails TooLarge { .. }
}

expect texts([], 1).is_empty()
