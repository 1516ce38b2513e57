// A part that has been handed out for sending.
import ./statements { Statement }

pub data Part { batch: Int, statements: List<Statement> }
