// Why a rule can't be drawn, in words that tell its author what to change.
pub data Problem { message: Text }

pub fn Problem.new(message: Str) -> Problem { Problem { message } }
