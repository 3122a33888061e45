// Why a schedule's text couldn't be read.

pub table Problem   | message: Str {
  unknown_character | "this character isn't understood"
  unknown_word      | "this word isn't understood"
  bad_number        | "write a number like 600, 1,200, 1.25 or 1:30, and a space after a comma"
  out_of_range      | "this number is out of range"
}

// The place of something in the text, as offsets in bytes. `end` is just past it.
pub data Span { start: Size, end: Size }

pub data Unreadable { problem: Problem, span: Span }

// Says what's wrong, in words for the member who wrote the schedule.
export fn Unreadable.message(self) -> Str { @problem.message }

pub fn Span.unreadable(self, problem: Problem) -> Unreadable { Unreadable { problem, span: self } }
