// Reads potters' written firing schedules, and rewrites them as settings for a kiln's controller.

import ./src/units
import ./src/program
import ./src/reader
import ./src/sheet
