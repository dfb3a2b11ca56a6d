// A control character is drawn as U+FFFD.
expect width_of("\u{1}") == width_of("\u{fffd}")
