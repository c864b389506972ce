// Scrolling with momentum, for a toolkit that's written in C.

must not panic
