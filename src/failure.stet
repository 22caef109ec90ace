// Why a command failed, and the exit code that says so.

pub data Failure { trouble: Trouble, message: Text }

// A missed limit is a figure with more joints than --joints allows, or one that trimming to
// --weights takes past a tolerance.
pub table Trouble | exit_code: u8 {
  missed_limit    | 1
  bad_input       | 2
  lost_output     | 3
}
