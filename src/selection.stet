// What `follow-up` and `add` have in common. Each reads a file of statements, and either selects
// some to send or refuses the file. Their own rules are in corrections.stet and additions.stet.
import ./statements { Statement }

pub data Selection { to_send: List<Statement>, omitted: List<(Statement, Omission)> }

// Why a statement that the user may have meant to send is left out.
pub type Omission =
  // Either command gives this one.
  | withdrawn
  // Only `follow-up` gives these.
  | unchanged
  | copy_of(original: Text)
  | accepted
  | unacknowledged
  | unknown
  // Only `add` gives this one.
  | not_new

pub fn Omission.message(self) -> Text {
  match self {
    :withdrawn => "it was withdrawn"
    :unchanged => "it's the same as the one that was rejected (--unchanged sends it anyway)"
    :copy_of(original) => "it's a copy of statement {original}"
    :accepted => "it has changed, but was already accepted"
    :unacknowledged => "it has changed, but its part hasn't been acknowledged"
    :unknown => "the filing has no statement with this reference"
    :not_new => "it has changed, but isn't new"
  }
}

// A correction or an addition would give one person a second statement for the same employer and
// period.
pub data SubjectTaken { statement: Statement, other_reference: Text }

// A statement has the name that was under another reference, so the wrong person might be sent.
pub data Renumbered { statement: Statement, old_reference: Text }
