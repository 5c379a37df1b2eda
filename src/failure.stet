// Why a run of the command stopped, and the code that it exits with.
import io

pub data Failure { exit_code: u8, message: Text }

pub const bad_grids = 1
pub const bad_option = 2
pub const lost_output = 3
const unreadable_file = 2

pub fn unreadable(e: io.Error) -> Failure {
  Failure { exit_code: unreadable_file, message: "{e.unquoted()}" }
}
