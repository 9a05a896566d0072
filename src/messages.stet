// What the user is told on standard error.
import system

// A message for the user about input that can't be used.
pub data Unusable { message: Text }

pub fn complain(message: Str) { Log.line("vocab-load: {system.unquoted_line(message)}") }
