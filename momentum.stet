// Scrolling with momentum, for a toolkit that's written in C.

import ./src/track

must not panic
