# Notes

## Open questions about the spec
- **May background work use overflow when the forecast falls below the reserve anyway?** Taken as yes. Credits that would overflow before the rush can't help it, so spending them costs it nothing.
- **How big is a "whole unit"?** Taken as a fraction of a credit so small that a millisecond's earnings and a millisecond's use are both whole. Whole credits would be too coarse, since one is a minute of a processor.
- **Who chooses the reserve?** The spec doesn't list it among what she enters. She may, and it's a tenth of the cap if she doesn't.

## Rules that must always hold
1. My balance is what I entered, plus what was earned, less what was used, in whole units. It never exceeds the cap or goes below zero.
2. Background work gets only credits that the forecast leaves above my reserve, or that would overflow unused. It never makes the rush run short.
3. Background work isn't kept waiting while there are such credits to pay for it.
4. A foreground process is never paused.
5. A job that was paused is never forgotten, however the program ends.
6. The forecast expects each time of day to be as busy as it has been in the last week, and doesn't count background work.
