// Why a diagram can't be checked. Lines are counted from 1.
pub data Problem { line: Int, message: Text }
