# firing

A library for C that reads potters' written firing schedules, and rewrites them as numbered settings for a kiln's controller.
