// What goes over the wire. A request is a line of words, and its reply is a line of JSON.
import json { Json }

pub type Request = open

// Why a request was refused. The client gets the case's name.
pub type Refusal =
  | unknown_command  // The line doesn't begin with a command.
  | bad_arguments    // An argument is missing, extra, malformed or out of range.

pub data Summary is Json { snapshot: Text, total: Int }

data Failure is Json { error: Text }

pub fn error_line(code: Str) -> Text { "{json.encode(Failure { error: code })}\n" }

pub fn parse(line: [u8]) -> Request fails Refusal {
  (command, rest) = split_word(line.utf8() else fail Refusal.unknown_command)
  match command.upper_ascii() {
    "OPEN" => if rest.is_empty() { :open } else { fail Refusal.bad_arguments }
    else => fail Refusal.unknown_command
  }
}

// Returns the first word, and all that follows it.
fn split_word(text: Str) -> (Str, Str) {
  (word, rest) = text.trim().cut(' ')
  (word, (rest else "").trim())
}
