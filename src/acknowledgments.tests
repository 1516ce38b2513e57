const partial = "ACK|F1|2|PARTIAL\nERROR|7|E2|use A|B\nERROR|4|E1|\nEND|2"

fn problem_in(contents: Str) -> Text {
  _ = parse(contents) catch e { return "{e.line}: {e.problem}" }
  "no problem"
}

test "a file may acknowledge several parts" {
  faults: List<Fault> = [
    Fault { position: 4, code: "E1", message: "" },
    Fault { position: 7, code: "E2", message: "use A|B" },
  ]
  expect parse("ACK|F1|3|ACCEPTED\nEND|0\n{partial}\nACK|F1|1|REJECTED\nEND|0\n") == [
    Acknowledgment { submission: "F1", part: 3, verdict: :accepted, faults: [] },
    Acknowledgment { submission: "F1", part: 2, verdict: :partial, faults },
    Acknowledgment { submission: "F1", part: 1, verdict: :rejected, faults: [] },
  ]
}

test "an acknowledgment that's cut short anywhere is refused" {
  expect parse(partial[..each(0..partial.size)]) fails Malformed { .. }
  expect problem_in("{partial}\nACK|F1|3|ACCEPTED\n") == "5: the file ends without an END record"
}

test "an acknowledgment that has lost a line is refused" {
  expect problem_in(partial.replace("ERROR|4|E1|\n", "")) == "3: END counts 2 errors, and not 1"
  expect problem_in(partial.replace("END|2", partial))
    == "4: expected ERROR|position|code|message or END|errors"
  expect problem_in("END|0") == "1: expected ACK|submission|part|verdict"
}

test "an acknowledgment that has gained a line is refused" {
  expect problem_in(partial.replace("END", "ERROR|5|E3|\nEND"))
    == "5: END counts 2 errors, and not 3"
}

test "the order of the errors makes no difference, even if only their messages differ" {
  expect parse("ACK|F1|2|PARTIAL\nERROR|4|E1|a\nERROR|4|E1|b\nEND|2")
    == parse("ACK|F1|2|PARTIAL\nERROR|4|E1|b\nERROR|4|E1|a\nEND|2")
}

test "a verdict has to agree with the errors" {
  expect problem_in(partial.replace("PARTIAL", "ACCEPTED"))
    == "4: an ACCEPTED part can't have errors"
  expect problem_in("ACK|F1|2|PARTIAL\nEND|0") == "2: a PARTIAL part needs an error"
}

test "a field that's wrong is refused" {
  expect problem_in(partial.replace("F1", each(" F1", "\u{200b}F1", "F1\u{a0}")))
    == "1: the submission begins or ends with a space"
  expect problem_in(partial.replace("PARTIAL", "RECEIVED"))
    == "1: the verdict must be ACCEPTED, PARTIAL or REJECTED"
  expect problem_in(
    partial.replace("|7|", each("|-7|", "||", "|{1 << 60}|", "|18446744073709551615|"))
  ) == "2: the position must be a whole number"
}
