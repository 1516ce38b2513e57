import ./acknowledgments { Acknowledgment, Fault, Verdict }
import ./filing { Filing }
import ./samples {
  answered_ledger, bolt, first_half, originals, sample, second_half, with_reference,
}
import ./statements { Money, Period }

test "only a rejected statement that has changed is sent" {
  changed = ["Ann", "Ben", "Dee", "Eve"].map(name => sample(name, wages: 5))
  selection = select(answered_ledger(), changed + [sample("Cyd")], false)
  expect selection.to_send == [changed[1]]
  expect selection.omitted.map(((statement, why)) => "{statement.employee.name} {why.name}")
    == ["Ann accepted", "Dee unacknowledged", "Eve unknown", "Cyd unchanged"]
}

test "an unchanged statement is sent on request, if it was rejected" {
  selection = select(answered_ledger(), originals(), true)
  expect selection.to_send == originals()[1..3] and selection.omitted.is_empty()
}

test "a correction may change the employer, the period or the tax id" {
  corrections = [sample("Ben", bolt(), second_half()), with_reference(sample("Eve"), "rCyd")]
  expect select(answered_ledger(), corrections, false).to_send == corrections
}

test "two tax ids that were swapped can be put right together" {
  corrections = [with_reference(sample("Cyd"), "rBen"), with_reference(sample("Ben"), "rCyd")]
  expect select(answered_ledger(), corrections, false).to_send == corrections
}

test "another person's statement can't be sent under a rejected reference" {
  name = each("Ann", "Cyd", "Dee")
  correction = with_reference(sample(name), "rBen")
  expect select(answered_ledger(), [correction], false) fails SubjectTaken { .. }
}

test "one person may have statements for periods that overlap" {
  whole_year = Period { start: first_half().start, end: second_half().end }
  corrections = [with_reference(sample("Ann", period: whole_year), "rBen")]
  expect select(answered_ledger(), corrections, false).to_send == corrections
}

test "two corrections can't become the same person" {
  corrections = [with_reference(sample("Eve"), "rBen"), with_reference(sample("Eve"), "rCyd")]
  expect select(answered_ledger(), corrections, false) fails SubjectTaken {
    other_reference: "rBen",
    ..,
  }
}

fn with_placeholder(take statement: Statement) -> Statement {
  statement.employee.tax_id = "0000"
  statement
}

test "renumbering can't resend somebody who shared a tax id from the start" {
  name = each("Ann", "Dee")
  ledger = answered_ledger(originals().map(original => with_placeholder(original)))
  correction = with_reference(with_placeholder(sample(name)), "rBen")
  _ = select(ledger, [correction], false) catch ChangedIntoCopy(found) {
    expect found == ChangedIntoCopy { correction, other_reference: "r{name}" }
    return
  }

  panic("{name} was sent again")
}

test "a statement that shares a tax id can still be corrected" {
  ledger = answered_ledger(originals().map(original => with_placeholder(original)))
  corrections = [with_placeholder(sample("Ben", wages: 5)), sample("Cyd")]
  expect select(ledger, corrections, false).to_send == corrections
}

test "people who shared a tax id can't come to share another under a new name" {
  ledger = answered_ledger(originals().map(original => with_placeholder(original)))
  var ben = sample("Ben"), stranger = with_reference(sample("Eve"), "rCyd")
  stranger.employee.tax_id = "tBen"
  corrections: List<Statement> = if each(false, true) { [ben, stranger] } else { [stranger, ben] }
  expect select(ledger, corrections, false) fails SubjectTaken { other_reference: "rBen", .. }
}

test "a statement can't take the tax id of one that it wasn't filed with" {
  var ben = sample("Ben")
  ben.employee.tax_id = each("tAnn", "tCyd", "tDee")
  expect select(answered_ledger(), [ben], false) fails SubjectTaken { .. }
}

// The ledger's four references, on these people's statements.
fn under_references(names: [Str]) -> List<Statement> {
  List.filled_by(4, at => with_reference(sample(names[at]), originals()[at].employee.reference))
}

test "a copy is left out, and the first sent of those that it copies is named" {
  (first, original) = each(("Ann", "rAnn"), ("Eve", "rDee"))
  twins = under_references([first, "Ann", "Ann", "Ann"])
  expect select(answered_ledger(twins), twins.reversed(), each(false, true)) == Selection {
    to_send: [],
    omitted: [(twins[2], :copy_of(original)), (twins[1], :copy_of(original))],
  }
}

test "the first sent is named even if only the file shows that it's copied" {
  ledger = answered_ledger(under_references(["Eve", "Ann", "Cyd", "Ann"]))
  file = under_references(["Ann", "Ann", "Cyd", "Ann"])[..2].reversed()
  expect select(ledger, file, true).omitted == [(file[0], :copy_of("rAnn")), (file[1], :accepted)]
}

test "a statement that the filing had twice can be sent again if both were rejected" {
  twins = under_references(["Ann", "Ben", "Ben", "Dee"])
  expect select(answered_ledger(twins), twins, true).to_send == twins[1..3]
}

test "a copy can be corrected into a statement of its own" {
  ledger = answered_ledger(under_references(["Ann", "Ann", "Cyd", "Dee"]))
  expect select(ledger, originals(), false).to_send == [sample("Ben")]
}

test "a copy that's left out doesn't give up its subject to another correction" {
  var file = under_references(["Ann", "Ann", "Ben", "Dee"])
  for edit statement in file[..2] { statement.employer = bolt() }
  ledger = answered_ledger()
  expect select(ledger, file, false) fails SubjectTaken { other_reference: "rBen", .. }
}

test "of several changes into copies, the last into the first sent is named" {
  ledger = answered_ledger(originals().map(original => with_placeholder(original)))
  names =
    each(["Ann", "Dee", "Ann", "Dee"], ["Ann", "Ann", "Ann", "Dee"], ["Dee", "Dee", "Ann", "Dee"])
  file = under_references(names).map(statement => with_placeholder(statement))
  _ = select(ledger, file, false) catch ChangedIntoCopy(found) {
    expect found == ChangedIntoCopy { correction: file[2], other_reference: "rAnn" }
    return
  }

  panic("the file wasn't refused")
}

test "a change into a copy is refused even if the file shows an earlier original" {
  ledger = answered_ledger(originals().map(original => with_placeholder(original)))
  file =
    under_references(["Dee", "Dee", "Cyd", "Dee"]).map(statement => with_placeholder(statement))
  expect select(ledger, file, false) fails ChangedIntoCopy { other_reference: "rDee", .. }
}

test "a name may be corrected to one that somebody else has too" {
  var corrections = originals()
  corrections[1].employee.name = each("Ann", "Dee")
  expect select(answered_ledger(), corrections, false).to_send == [corrections[1]]
}

test "a withdrawn statement blocks no correction as a duplicate or a copy" {
  var ledger = answered_ledger()
  ledger.withdraw(["rCyd"], "keyed twice")
  corrections = [with_reference(sample("Cyd", wages: each(5, 100)), "rBen")]
  expect select(ledger, corrections, false).to_send == corrections
}

test "a name can't move between a withdrawn reference and a rejected one" {
  var ledger = answered_ledger()
  ledger.withdraw(["rCyd"], "keyed twice")
  corrections = [with_reference(sample("Cyd"), "rBen"), with_reference(sample("Ben"), "rCyd")]
  expect select(ledger, corrections, false) fails Renumbered { old_reference: "rCyd", .. }
}

// With so few tax ids, people often share one. `wave` is the follow-up that has their correction.
data Filer { tax_id: Few, is_second_half: Bool, wave: Few }
type Few = Int where 0 <= it <= 2
type Filers = List<Filer> where 1 <= it.size <= 8

// What's put right, in the same way in every statement.
type Mistake = employer_id | period | tax_id

fn filed_for(filers: [Filer]) -> List<Statement> {
  List.filled_by(filers.size, index => {
    period = if filers[index].is_second_half { second_half() } else { first_half() }
    var statement = sample("P{index}", period: period)
    statement.employee.tax_id = "t{filers[index].tax_id}"
    statement
  })
}

fn put_right(take statement: Statement, mistake: Mistake) -> Statement {
  match mistake {
    :employer_id => statement.employer.id.add("0")
    :period => statement.period.start = statement.period.end
    :tax_id => statement.employee.tax_id.add("0")
  }

  statement
}

fn Ledger.answer_last_part(edit self, verdict: Verdict, take faults: List<Fault> = []) {
  submission = @submission_of(@parts[@parts.size - 1])
  @acknowledge(Acknowledgment { submission, part: @parts.size, verdict, faults })
}

test "a mistake can be put right for everybody, together or in waves" (
  filers: Filers,
  mistake: Mistake,
  is_answered: Bool,
) {
  statements = filed_for(filers)
  var ledger = Ledger.start(Filing { id: "F1", year: 2026, statements }, "", 9999, :lf).0
  ledger.answer_last_part(:rejected)

  for wave in 0..=2 {
    var corrections = List<Statement>()
    for index, statement in statements {
      if filers[index].wave == wave { corrections.push(put_right(statement, mistake)) }
    }

    expect select(ledger, corrections, false).to_send == corrections
    if corrections.is_empty() { continue }

    _ = ledger.send(corrections, ledger.limit, :lf)
    if is_answered { ledger.answer_last_part(:accepted) }
  }
}

// Somebody in the filing, and what a later export says of them. The export numbers its statements
// in the order of `rank`. A newcomer is only in the export.
data Exported { role: Role, rank: u8, change: Mistake?, wages: Few }
type Role = accepted | rejected | rejected_for_name | newcomer
type Export = List<Exported> where it.size <= 8 and it.any(person => person.role != :newcomer)

test "however an export is renumbered and changed, only rejected people are sent" (export: Export) {
  var statements = List<Statement>(), faults = List<Fault>(), ranked = List<(u8, Statement)>()
  var rejected = Set<Text>(), accepted = Set<Text>()
  for index, person in export {
    var exported = sample("P{index}", wages: Money.units(person.wages))
    if person.change is some(mistake) { exported = put_right(exported, mistake) }
    if person.role == :rejected_for_name { exported.employee.name.add(" Jr") }
    ranked.push((person.rank, exported))
    if person.role == :newcomer { continue }

    if person.role == :accepted {
      accepted.add(exported.employee.name)
    } else {
      rejected.add(exported.employee.name)
      faults.push(Fault { position: 4 + statements.size, code: "E1", message: "" })
    }

    statements.push(with_reference(sample("P{index}"), "{statements.size}"))
  }

  var ledger = Ledger.start(Filing { id: "F1", year: 2026, statements }, "", 9999, :lf).0
  ledger.answer_last_part(if faults.is_empty() { :accepted } else { :partial }, faults)
  has_newcomer = export.any(person => person.role == :newcomer)
  is_renumbered = has_newcomer or not export.map(person => person.rank).is_sorted()
  ranked.sort_by(((rank, _)) => rank)
  corrections = List.filled_by(ranked.size, index => with_reference(ranked[index].1, "{index}"))
  selection = select(ledger, corrections, true) catch _ {
    expect is_renumbered
    return
  }

  sent = Set.of(selection.to_send.map(statement => statement.employee.name))
  expect not sent.has_any(accepted)

  // Nothing tells a newcomer from a correction of both the name and the tax id.
  if not (has_newcomer and export.any(person => person.role == :rejected_for_name)) {
    expect sent == rejected
  }
}
