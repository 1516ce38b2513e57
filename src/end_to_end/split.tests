// Tests `split`.
import server/scenarios { CommandResult, read_file, run_command, write_file }
import ./helpers { example, folder_problem, refused, split_example, submission, with_example }

test "split writes the parts and lists their totals" with scenarios {
  with_example(() => {
    expect run_command(split_example) == CommandResult {
      stdout: """
        Submission {submission}: 3 parts to send
        part                   bytes  statements      wages  withheld   details
        batch-1/part-0001.txt    245           2  100250.50  14700.25   2600.00
        batch-1/part-0002.txt    212           1   61000.75   9950.10   4250.00
        batch-1/part-0003.txt    266           2   29900.20   2610.40   3300.15
        total                                  5  191151.45  27260.75  10150.15

        """,
    }

    expect read_file("out/batch-1/part-0002.txt") == """
      PART|{submission}|2|2026
      EMPLOYER|11-111|Acme Tools
      PERIOD|2026-01-01|2026-12-31
      EMPLOYEE|S3|900-01-0003|Cy Nguyen|61000.75|9950.10
      DETAIL|PENSION|3050.00
      DETAIL|HEALTH|1200.00
      TOTAL|1|61000.75|9950.10|4250.00

      """
  })
}

test "split writes nothing for a filing that it can't divide" with scenarios {
  with_example(() => {
    write_file("wrong", example.replace("|3300.15", "|3300.1"))
    write_file("empty", "FILING|F1|2026\nTOTAL|0|0.00|0.00|0.00\n")
    expect run_command("split out wrong --limit 300")
      == refused("wrong:13: 3300.1 isn't an amount such as 1250.00")
    expect run_command("split out empty --limit 300") == refused("empty has no statements")
    expect run_command("split out filing --limit 211")
      == refused("the statement of Cy Nguyen (S3) needs a part of 212 bytes, and the limit is 211")
    expect run_command("split out missing --limit 300")
      == CommandResult { exit_code: 2, stderr: "divider: missing: no such file or folder\n" }
    expect run_command("split out filing --limit 0").exit_code == 2
    expect read_file("out/ledger") is none and read_file("out/batch-1/part-0001.txt") is none
  })
}

test "a folder takes only one filing, even if its ledger is damaged or gone" with scenarios {
  with_example(() => {
    expect run_command(split_example).exit_code == 0
    expect run_command(split_example)
      == refused("out already holds submission {submission} (see status)")

    write_file("out/ledger", "?")
    expect run_command(split_example) == folder_problem(:damaged)
    scenarios.remove_file("out/ledger")
    expect run_command(split_example) == folder_problem(:out_of_date("batch-1"))
  })
}
