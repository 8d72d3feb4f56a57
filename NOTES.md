# Notes

## Open questions about the spec
- **May an upload arrive too late to count?** The spec says that the order of uploads doesn't
  matter, so no: an action that's stamped before the deadline is scored whenever it arrives. That
  trusts the terminals' clocks and keys. So only a terminal that gave a student their paper may
  upload for them, and the ranking marks a student whose responses changed after the results were
  released.
- **Is a view an action that replaces an answer?** Here it isn't. Only an answer or a clear does.
- **Which percentile?** The one that India's National Testing Agency uses: the share of those who
  sat the exam whose score is the same or lower.
- **Who shuffles?** The service does, and it hands each terminal the student's version.
- **When may students see results?** Once a teacher releases them, so that suspect keys can be
  reviewed first.

## Rules that must always hold
1. Only my last answer or clear on a question before the deadline is scored, whatever order the
   uploads arrive in and however often they're repeated.
2. An event that the service has acknowledged is never lost.
3. If we have the same score, we have the same rank and percentile, and a higher score is always
   ahead in both.
4. The shuffle that I was given makes no difference to my marks, before or after a correction. A
   correction rescores everyone alike, and changes no other question's marks.
5. Corrections are only ever appended. An exam, and the version that I was given, never change.
6. No student or terminal sees a key before the results are released, and no student sees another's
   results.
