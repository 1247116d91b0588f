// Why a run stops, as an exit code and a message.

pub table Exit | code: u8 {
  check_failed | 1
  bad_input    | 2
  output_lost  | 3
}

pub data Failure { exit: Exit, message: LogLine }

// This is for a run that may have spent some budgets. Going on from the bad input in another run
// would let each advertiser spend its budget again.
pub fn Failure.with_advice_to_rerun(self) -> Failure {
  if @exit is not :bad_input { return self }
  advice: LogLine =
    "(budgets start afresh on each run, so discard this output and rerun the whole input)"
  Failure { ..self, message: "{@message} {advice}" }
}
