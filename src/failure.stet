// Why the command stops, and the exit code that goes with it.

pub data Failure { exit_code: u8, message: Text }

pub fn bad_line(message: Str) -> Failure { Failure { exit_code: 1, message } }

pub fn bad_argument(message: Str) -> Failure { Failure { exit_code: 2, message } }

pub fn lost_output(message: Str) -> Failure { Failure { exit_code: 3, message } }
