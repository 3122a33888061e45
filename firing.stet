// Reads potters' written firing schedules, and rewrites them as settings for a kiln's controller.

pub module

// A panic would end the C program that called us.
must only panic explicitly

// `parse` reads a schedule, `fit` makes a program of it, and `write_sheet` writes that out.
import ./src/program
import ./src/reader
import ./src/sheet
import ./src/units
