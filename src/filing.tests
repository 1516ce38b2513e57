import ./samples { bolt, sample, second_half }

const valid = """
  FILING|F1|2026
  EMPLOYER|11-111|Acme Tools
  PERIOD|2026-01-01|2026-06-30
  EMPLOYEE|rAnn|tAnn|Ann|100.00|0.10
  DETAIL|TIPS|1.25
  DETAIL|TIPS|1.25
  PERIOD|2026-07-01|2026-12-31
  EMPLOYEE|rBen|tBen|Ben|-0.50|0.10
  EMPLOYER|22-222|Bolt Café
  PERIOD|2026-01-01|2026-06-30
  EMPLOYEE|rCy|tCy|Cy|100.00|0.10
  TOTAL|3|199.50|0.30|2.50
  """

// What's reported once `from` has been replaced in the valid filing.
fn problem_with(from: Str, to: Str) -> Text {
  _ = parse(valid.replace(from, to)) catch e { return "{e.line}: {e.problem}" }
  "no problem"
}

test "each statement takes the headers that come before it" {
  statements: List<Statement> = [
    sample("Ann", details: 2),
    sample("Ben", period: second_half(), wages: -0.50),
    sample("Cy", bolt()),
  ]
  expect parse(valid) == Filing { id: "F1", year: 2026, statements }
}

test "a byte-order mark, CR LF and blank lines make no difference" {
  expect parse("\u{feff}" + valid.replace("\n", "\r\n\r\n") + "\n \n") == parse(valid)
}

test "totals that are off by a cent are refused" {
  expect problem_with(
    "TOTAL|3|199.50|0.30|2.50",
    each(
      "TOTAL|2|199.50|0.30|2.50",
      "TOTAL|3|199.51|0.30|2.50",
      "TOTAL|3|199.50|0.29|2.50",
      "TOTAL|3|199.50|0.30|2.51",
    ),
  ) == "12: the totals are wrong: the records add up to TOTAL|3|199.50|0.30|2.50"
}

test "a record that's out of place is refused" {
  expect problem_with("FILING|F1|2026\n", "") == "1: expected FILING|id|tax year"
  expect problem_with("EMPLOYER|11-111|Acme Tools\n", "")
    == "2: a PERIOD needs an EMPLOYER before it"
  expect problem_with("Café\nPERIOD|2026-01-01|2026-06-30", "Café")
    == "10: an EMPLOYEE needs an EMPLOYER and a PERIOD before it"
  expect problem_with("12-31\n", "12-31\nDETAIL|TIPS|0.00\n")
    == "8: a DETAIL must follow an EMPLOYEE or another DETAIL"
  expect problem_with("TOTAL", "FILING|F2|2026\nTOTAL") == "12: a file has only one FILING record"
  expect problem_with("|2.50", "|2.50\nDETAIL|TIPS|0.00")
    == "13: nothing may follow the TOTAL record"
}

test "a field that's wrong is refused" {
  expect problem_with("rCy", "rAnn") == "11: an earlier statement has the reference rAnn too"
  expect problem_with("rCy", "rAnn ") == "11: the reference begins or ends with a space"
  expect problem_with("|Ben|", "| |") == "8: the name is blank"
  expect problem_with("|Ben|", "|B\ren|") == "8: the name has a control character in it"
  expect problem_with("|Ben|", "|B|en|")
    == "8: expected EMPLOYEE|reference|tax id|name|wages|withheld"
  expect problem_with("F1|2026", "F1|MMXXVI") == "1: the tax year must be a whole number"
  expect problem_with("12-31", "02-30") == "7: 2026-02-30 isn't a date such as 2026-12-31"
  expect problem_with("12-31", "06-30") == "7: the period ends before it starts"
  expect parse([0xff]) fails Malformed { line: 1, problem: "the line isn't UTF-8" }
}

// Each is somewhere in the valid filing, after a |.
table Field     | text: Str    | line: Int | called: Str   | is_id: Bool {
  filing_id     | "F1"         | 1         | "filing id"   | true
  employer_id   | "11-111"     | 2         | "employer id" | true
  employer_name | "Acme Tools" | 2         | "name"        | false
  reference     | "rAnn"       | 4         | "reference"   | true
  tax_id        | "tAnn"       | 4         | "tax id"      | true
  employee_name | "Ann"        | 4         | "name"        | false
  code          | "TIPS"       | 5         | "code"        | true
}

fn Field.problem_with(self, text: Str) -> Text { problem_with("|{@text}", "|{text}") }

test "no field may hold what a receiver could take for the end of a record" {
  field = each(Field.all)
  control = each("\r", "\u{0}", "\u{b}", "\u{c}", "\u{1e}", "\u{85}", "\u{2028}", "\u{2029}")
  expect field.problem_with("a{control}b")
    == "{field.line}: the {field.called} has a control character in it"
}

test "no field may be blank, and no id may be padded" {
  field = each(Field.all)
  expect field.problem_with(each("", " ")) == "{field.line}: the {field.called} is blank"

  padded = "{field.line}: the {field.called} begins or ends with a space"
  expect field.problem_with(each(" a", "a ")) == if field.is_id { padded } else { "no problem" }
}

// White space of any script that isn't a control character, and the characters with no width.
const spaces = " \u{a0}\u{1680}\u{2000}\u{2001}\u{2002}\u{2003}\u{2004}\u{2005}\u{2006}\u{2007}"
  + "\u{2008}\u{2009}\u{200a}\u{202f}\u{205f}\u{3000}\u{200b}\u{200c}\u{200d}\u{2060}\u{feff}"

test "no id begins or ends with any kind of space, though it may have one inside" {
  field = each(Field.all)
  padded = "{field.line}: the {field.called} begins or ends with a space"
  for space in spaces.chars {
    expect field.problem_with("a{space}b") == "no problem"
    for text in ["{space}é", "é{space}"] {
      expect field.problem_with(text) == if field.is_id { padded } else { "no problem" }
    }
  }
}

fn is_id(text: Str) -> Bool {
  _ = id_field(text, "id") catch _ { return false }
  true
}

test "an id may begin or end with any other character that can be printed" {
  for code in 0..=0xffff {
    c = Char.of(u32(code)) else continue
    is_allowed = not c.is_unsafe_to_print() and not spaces.contains("{c}")
    expect is_id("{c}a") == is_allowed and is_id("a{c}") == is_allowed
  }
}

test "a period may be one day long" { expect problem_with("12-31", "07-01") == "no problem" }

test "an amount has exactly two places" {
  amount = each("1", "1.5", "1.255", "+1.25", "1e2", "99999999999999999999.00")
  expect problem_with("1.25", amount) == "5: {amount} isn't an amount such as 1250.00"
}

test "a filing that's cut short anywhere is refused" {
  expect parse(valid.bytes[..each(0..valid.size)]) fails Malformed { .. }
}

test "a damaged filing is refused, or has the same totals" (position: u16, byte: u8) {
  var damaged = copy valid.bytes
  damaged[Int(position) % damaged.size] = byte
  filing = parse(damaged) catch _ { return }
  expect Totals.of(filing.statements) == Totals.of(parse(valid).statements)
}
