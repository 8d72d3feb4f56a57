# Mock exam question analysis

An HTTP service that turns students' timed answer events into ranks and question statistics.
SPEC.md says what it's for, and NOTES.md has its rules.
