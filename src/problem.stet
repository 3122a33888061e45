// Why a schedule's text couldn't be read.

pub table Problem       | message: Str {
  unknown_character     | "this character isn't understood"
  unknown_word          | "this word isn't understood"
  bad_number            | "write a number like 600, 1,200, 1.25 or 1:30, and a space after punctuation"
  out_of_range          | "this number is out of range"
  out_of_place          | "this doesn't belong here"
  said_twice            | "the step already has one of these: put a comma between steps"
  no_scale              | "say whether this is C or F"
  no_unit               | "give this a unit, as in 80 an hour or 2 hours"
  no_target             | "say what temperature this step goes to"
  no_pace               | "give this step a rate or a time"
  no_hold_length        | "say how long this hold is"
  part_of_a_minute      | "this isn't a whole number of minutes"
  hold_before_ramp      | "a hold needs a ramp before it"
  already_there         | "the kiln is already at this temperature"
  not_there             | "the kiln is at another temperature by now"
  not_heating           | "this step says to heat, but the kiln is already hotter"
  not_cooling           | "this step says to cool, but its temperature is higher than the last"
  two_paces             | "the step can't also go at full speed"
  not_a_maximum         | "only a maximum rate or a minimum time can be kept to"
  after_the_end         | "the kiln is off by now"
  no_steps              | "there are no steps"
  not_a_time            | "give a length of time here, as in 2 hours"
  may_be_a_cone         | "write \"cone\" before a cone's number, or give a temperature with C or F"
  list_number           | "this looks like a list number: put a space after its stop, or write a time like 1:30"
  not_in_the_chart      | "the chart only has cones 022 to 01, and 1 to 14"
  cone_needs_a_rate     | "a cone needs a rate, since a time or full speed won't do"
  too_slow_for_the_cone | "the chart begins at 15C (27F) an hour, or at 60C (108F) for cones 022 to 020"
  cone_and_temperature  | "give a cone or a temperature, but not both"
  second_cone           | "a firing can only have one cone, which is its peak"
  cone_not_the_peak     | "the cone has to be hotter than every other temperature, including the start"
  may_be_about_the_hold | "this may be about the hold: leave it out, or begin the step with it if it's about the ramp"
  unnamed_time          | "say what this time is for, as in a 2 hour hold or a 2 hour ramp"
  time_of_day           | "this looks like a time of day: leave it out, or write the number with no 0 in front"
}

// The place of something in the text, as offsets in bytes. `end` is just past it.
pub data Span { start: Size, end: Size }

pub data Unreadable { problem: Problem, span: Span }

// Says what's wrong, in words for the member who wrote the schedule.
export fn Unreadable.message(self) -> Str { @problem.message }

pub fn Span.unreadable(self, problem: Problem) -> Unreadable { Unreadable { problem, span: self } }
