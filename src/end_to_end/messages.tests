// What the command says on standard error.
import server/scenarios { CommandResult }

pub fn refusal(message: Str) -> CommandResult {
  CommandResult { exit_code: 1, stderr: "carts: {message}\n" }
}

pub fn joined_lines_note(line_number: Int) -> Text {
  "carts: line {line_number}: several lines were read as one cell; look for a stray quote mark\n"
}

pub fn split_number_note(line_number: Int) -> Text {
  "carts: line {line_number}: a number with a decimal comma has to be quoted, or it's two cells\n"
}

pub fn wrong_today_count(needed: Int) -> Text {
  "carts: --today needs {needed} numbers, one for each waiting area (see --help)\n"
}

pub const ignored_speeds = "carts: the speed column is ignored; --speeds would use it\n"

pub fn too_little_room(needed: Int) -> Text {
  "carts: today's placement can't be kept in this room; --room {needed} would hold it\n"
}

pub const long_wait_warning =
  "carts: this may take a long time to solve exactly; less room or fewer digits is quicker\n"
