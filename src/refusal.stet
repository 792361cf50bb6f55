// Why a line was refused. The client gets "ERR" and the case's name.
pub type Refusal =
  | unknown_command
  | malformed  // An argument is missing, extra, misspelled or out of range.
  | unknown_job
