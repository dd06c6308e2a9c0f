# coldtime

Expands the named stages of a cold atom experiment into a tick-exact table for each output device.
