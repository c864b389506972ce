# momentum

Scrolling with momentum, as a library for a toolkit that's written in C. SPEC.md says what it's for, and NOTES.md has its rules.
