# Notes

## Open questions
- **Is a result flagged if its instrument has never been checked?** SPEC.md's rule speaks only of the latest check. It's flagged, since the instrument wasn't qualified.
- **Can a technician say when a check was measured?** No. A check's only time is when it's recorded, by the database's clock. So one that's typed in hours later qualifies the instrument from then, for the whole interval, and if it failed, it doesn't flag the results from those hours.
- **How long is the allowed interval, and when is a check's window?** Each instrument has an interval of its own. A check's window closes when the one before it gets too old, and not at a fixed time of day, so the bench lead is mailed just as results begin to be flagged.
- **Can one half of a check be repeated alone?** No. A daily check has both the holmium and the dichromate readings, and passes only if both halves do.

## Rules that must always hold
1. A wavelength check passes exactly when every measured peak is within its tolerance of the reference, in whole picometres. The same goes for the absorbances, and no reading can be left out.
2. A result is flagged exactly when the latest check before it failed, or is older than the allowed interval, or there is none.
3. A check that's recorded late never clears the flag on a result that was taken before it was recorded. Nothing in the history is ever changed or removed.
4. An instrument never has more than one pending check.
5. The bench lead is mailed about every check that fails or lapses, and about no other.
6. Only a technician records a check, only an analyst posts a result, and only an admin sets what an instrument is checked against.
