import ./samples { answered_ledger, bolt, originals, sample, second_half, with_reference }

// Ann is accepted, Ben is rejected, Cyd is withdrawn, and Dee's part is unacknowledged.
fn closing_ledger() -> Ledger {
  var ledger = answered_ledger()
  ledger.withdraw(["rCyd"], "keyed twice")
  ledger
}

fn omissions(selection: Selection) -> List<Text> {
  selection.omitted.map(((statement, why)) => "{statement.employee.name} {why.name}")
}

test "only new references are sent, in their order" {
  selection = select(closing_ledger(), [sample("Fay")] + originals() + [sample("Eve")])
  expect selection.to_send == [sample("Fay"), sample("Eve")]
  expect omissions(selection) == ["Cyd withdrawn"]
}

test "a known reference isn't sent when it has changed, even if it's rejected" {
  selection =
    select(closing_ledger(), ["Ann", "Ben", "Cyd", "Dee"].map(name => sample(name, wages: 5)))
  expect selection.to_send.is_empty()
  expect omissions(selection) == ["Ann not_new", "Ben not_new", "Cyd withdrawn", "Dee not_new"]
}

test "a new statement can't have the subject of one that isn't withdrawn" {
  name = each("Ann", "Ben", "Dee")
  var late = sample("Eve")
  late.employee.tax_id = "t{name}"
  late.employer.name = "Acme Tools Ltd"
  _ = select(closing_ledger(), [sample("Fay"), late]) catch SubjectTaken(found) {
    expect found.other_reference == "r{name}" and found.statement == late
    return
  }

  panic("{name} was sent again")
}

test "a new statement may have the subject of a withdrawn one, or two thirds of anybody's" {
  late = each(sample("Cyd"), sample("Ann", bolt()), sample("Ann", period: second_half()))
  new = [with_reference(late, "late")]
  expect select(closing_ledger(), originals() + new).to_send == new
}

test "it's the subject that was last sent that counts" {
  var ledger = closing_ledger()
  _ = ledger.send([sample("Ben", bolt())], ledger.limit, :lf)
  new = [with_reference(sample("Ben"), "late")]
  expect select(ledger, new).to_send == new
  expect select(ledger, [with_reference(sample("Ben", bolt()), "late")]) fails SubjectTaken { .. }
}

test "new statements may share a subject" {
  twins = ["one", "two"].map(reference => with_reference(sample("Eve"), reference))
  expect select(closing_ledger(), twins).to_send == twins
}

test "a new statement can't have a name that has left any known reference" {
  name = each("Ann", "Ben", "Cyd", "Dee")
  moved = with_reference(sample(name, bolt()), "late")
  _ = select(closing_ledger(), [
    moved,
    with_reference(sample("Eve"), "r{name}"),
  ]) catch Renumbered(found) {
    expect found == Renumbered { statement: moved, old_reference: "r{name}" }
    return
  }

  panic("{name} was sent again")
}

test "if a name has left several references, the last in the file is named" {
  var namesakes = originals()
  for edit statement in namesakes { statement.employee.name = "Eve" }
  ledger = answered_ledger(namesakes)
  expect select(ledger, [sample("Ann"), sample("Ben"), sample("Eve")]) fails Renumbered {
    old_reference: "rBen",
    ..,
  }

  expect select(ledger, [sample("Ben"), sample("Ann"), sample("Eve")]) fails Renumbered {
    old_reference: "rAnn",
    ..,
  }
}
