// Reads potters' written firing schedules, and rewrites them as settings for a kiln's controller.

pub module

// A panic would end the C program that called us.
must only panic explicitly

// It passes us whatever members paste, and a loop that never ended would hang it.
must terminate

// `parse` reads a schedule, `fit` makes a program of it, and `write_sheet` writes that out.
import ./src/program
import ./src/reader
import ./src/sheet
import ./src/units
