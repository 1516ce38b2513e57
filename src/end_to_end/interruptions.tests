// Tests commands that are interrupted, or that run at the same time.
import server/scenarios { write_file }
import ./helpers { ack_text, after, split_example, with_example, withdraw_ben }

// Commands that may run at the same time, once parts 1 and 3 have been answered.
table Concurrent | arguments: Str {
  accept         | "ack out accepted"
  reject         | "ack out rejected"
  follow_up      | "follow-up out fixed"
  resend         | "follow-up out filing --unchanged"
  add            | "add out late"
  add_crlf       | "add out late --line-ends crlf"
  withdraw       | withdraw_ben
  status         | "status out"
}

test "two commands at once act as if one ran after the other" with scenarios {
  set_time_limit(120s)
  first = each(Concurrent.all)
  second = each(Concurrent.all)
  after([split_example, "ack out acks"], () => {
    write_file("accepted", ack_text(2, "ACCEPTED"))
    write_file("rejected", ack_text(2, "REJECTED"))
    scenarios.check_concurrent(first.arguments, second.arguments)
  })
}

test "of two splits into one folder, only one happens" with scenarios {
  with_example(() => scenarios.check_concurrent(split_example, "split out filing --limit 400"))
}

test "an interrupted split can be run again" with scenarios {
  with_example(() => {
    write_file("out/other", "")  // So that status says the same before the folder is first used.
    scenarios.check_all_or_nothing(split_example, reads: ["status out"])
  })
}

test "an interrupted ack records all of its answers or none" with scenarios {
  after([split_example], () => scenarios.check_all_or_nothing("ack out acks", reads: [
    "status out",
  ]))
}

test "an interrupted withdraw records all of its references or none" with scenarios {
  after([split_example, "ack out acks"], () => {
    scenarios.check_all_or_nothing("withdraw out S2 S4 --reason x", reads: ["status out"])
  })
}

test "an interrupted follow-up makes one batch" with scenarios {
  after([split_example, "ack out acks"], () => {
    scenarios.check_all_or_nothing("follow-up out fixed", reads: ["status out"])
  })
}

test "an interrupted add makes one batch" with scenarios {
  after([split_example], () => scenarios.check_all_or_nothing("add out late", reads: [
    "status out",
  ]))
}

test "an interrupted follow-up with new line ends makes one batch" with scenarios {
  after([split_example, "ack out acks"], () => {
    scenarios.check_all_or_nothing("follow-up out fixed --line-ends crlf", reads: ["status out"])
  })
}
