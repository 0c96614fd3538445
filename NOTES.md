# Notes

## Open questions
SPEC.md is a short brief. These are the decisions that the owner is likeliest to want changed.

- **Is a blank number zero?** Fortran reads it as zero. Here it's an empty cell, even under `BZ`,
  since a made-up zero spoils an average.
- **Is a missing-value code what's punched, or what it means?** Under `F5.1`, `-9999` means -999.9,
  and documentation quotes either. Both are matched.
- **What if a value is too long for its field?** Fortran rounds it, or writes asterisks. Here it's
  refused, since digits have to be carried exactly.

## Rules that must always hold
1. Every value is read from the line and the columns where Fortran would read it.
2. No digit is changed, lost or made up on the way to CSV.
3. A written decimal point overrides the implied one.
4. A declared missing-value code, an overflowed field or a blank never comes out as a measurement.
5. What's written reads back as the same values. A row that wouldn't is refused.
6. Every value that a whitespace-splitting reader would get wrong is flagged.
