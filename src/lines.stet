// Reading the files that come in. Each has one record on a line, with | between its fields.

// Why a file can't be used.
pub data Malformed { line: Int, problem: Text }

// What's wrong with a record. `each_record` adds the line's number.
pub data BadRecord { problem: Text }

// Passes the fields of each line that isn't blank to `handle`. Returns the number of the last such
// line, to blame if the file has been cut short.
pub fn each_record(contents: [u8], handle: fn([Str]) fails BadRecord) -> Int {
  var number = 0, last_used = 1
  for raw in (contents.strip_prefix("\u{feff}") else contents).split('\n') {
    number += 1
    line = (raw.strip_suffix("\r") else raw).utf8()
      else fail Malformed { line: number, problem: "the line isn't UTF-8" }
    if line.is_blank() { continue }

    last_used = number
    handle(line.split('|').list()) catch bad {
      fail Malformed { line: number, problem: bad.problem }
    }
  }

  last_used
}

// Control characters are refused, because a receiver might take one for the end of a record, and
// would then count positions differently.
pub fn text_field(field: Str, what: Str) -> Text {
  if field.is_blank() { fail BadRecord { problem: "the {what} is blank" } }
  if field.chars.any(c => c.is_unsafe_to_print()) {
    fail BadRecord { problem: "the {what} has a control character in it" }
  }

  field
}

// Ids are compared exactly, so a stray space would make two of one. `is_blank` knows the spaces of
// every script, and those with no width.
pub fn id_field(field: Str, what: Str) -> Text {
  id = text_field(field, what)
  if id.first_chars(1).is_blank() or last_char(id).is_blank() {
    fail BadRecord { problem: "the {what} begins or ends with a space" }
  }

  id
}

fn last_char(text: Str) -> Str { text[text.first_bytes(text.size - 1).size..] }

pub fn number_field(field: Str, what: Str) -> Size {
  problem = "the {what} must be a whole number"
  Size.of(field.parse_digits(10) else fail BadRecord { problem }) else fail BadRecord { problem }
}
