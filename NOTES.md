# Notes

## Open questions about the spec
- **Is "one set of handicaps" one figure for each boat, or one for each wind?** Here each boat has a
  light-wind and a strong-wind figure. They're fitted separately, and a race uses the one for its wind.
- **Do the new handicaps need the committee's approval?** Here they don't. They take effect at
  closing, and a closed round can't be reopened, so nobody can try again for a result that they prefer.
- **How large may a yearly change be?** The committee sets that for each round. The default is 30
  seconds an hour.
- **Do opinions stay sealed after closing?** Here their authors do. The committee sees the lowest and
  highest estimate for a disputed pair, without names. In a very small fleet it may guess who gave
  one: with three boats, only one skipper may compare any two.

## Rules that must always hold
1. What I say about my own boat is never used, even if she became mine after I said it.
2. Nobody else can read or change my ballot, and nothing from it is shown before closing.
3. If no chain of comparisons links my boat to the reference boat, she keeps her old handicap.
4. My handicap changes only at a closing, once a season, and by no more than that round's limit.
5. One rival's wild estimate can't drag my handicap far from what the others agree on.
6. My corrected time is rounded once, to a whole second, and equal times share a place.
7. Once a round is closed, its figures never change.
