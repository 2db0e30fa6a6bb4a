// Why a tally is refused. The line is the one where the faulty row begins.
pub data BadLine { line: Int, problem: Text }
