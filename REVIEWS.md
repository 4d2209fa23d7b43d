# Reviews

## 2027-01-09, at bd99d20

Two bugs, both in the fit, and both seen through the built server. In the examples every boat starts on
0, the reference is A, the limit is 30 and the wind is light.

### 1. A dispute about one boat moves another that nobody disputes, even the disputer's own
- **Input.** Cy is C's skipper, and Ann has some other boat. Ann says that B gains 0 on A, and that C
  gains 20 on A. Cy says only that B gains -200 on A. The round is closed.
- **Right answer.** C gets 20. Her only comparison is directly with the reference, and README.md says
  that "a skipper whom nobody contradicts is believed, about one boat or a whole class". SPEC.md means
  to keep a skipper's word out of their own boat's handicap, and no chain to C goes through Cy's ballot.
- **What it did.** C is `fitted` at -30 and gets -30, the whole limit in the wrong direction, and in
  Cy's favor. The report lists A and C as a disagreement of 50, though it has just the one estimate.
  If Cy says 200, C is fitted at 70.
- It needs no ill will. If Ann says 100 for B and Bob, by a slip of the sign, -100, C gets -30 too.
- C does get 20 if Cy casts nothing, if Ann's two comparisons come from two skippers, or if a second
  skipper joins Cy and Ann is outvoted on B.

### 2. A fitted gain can be rounded to the wrong second (small)
- **Input.** Four skippers give one comparison each: B gains 0 on A, B gains 41 on A, C gains 2 on B,
  and C gains 3 on B.
- **Right answer.** Each pair meets in the middle, so C gains exactly 20.5 + 2.5 = 23, and gets 23.
- **What it did.** C is `fitted` at 24, and gets 24.
- Likewise, with one skipper's 20 for B on A, and -2 and -3 for C on B, C's gain is 17.5. NOTES.md sends
  a half away from zero, to 18. She gets 17.

### For the owner to decide
Each was tried, and could hurt someone. README.md or NOTES.md allows most of them.
- **A skipper can set their own boat's figure through a chain.** Ann says that C is level with B, and
  C's skipper, whom nobody contradicts, that B gains -200 on A. C gets -30.
- **Sail numbers can decide a disputed figure.** Take the five ballots `D-B 15, C-B -165, A-B 60`;
  `A-B -40`; `C-A -140, B-A 40, D-A -50`; `A-D -150`; and `C-D -185`. D gets 7. Rename B, C and D to
  D, B and C throughout, and the same boat gets -30. Neither page mentions this.
- **Correcting a race can lose it.** README.md says to remove it and record it again. If one of its boats
  has left, the removal works and the new race gets 422 `unknown_boat`, until she's registered again.
- **Correcting a race can change its winner.** One that was recorded before its season's round closed
  gets the new handicaps when it's recorded again, even with the same times.
- **Two years' changes can come in one day.** Closing 2027 and then 2028 took B from 0 to 60. And closing
  2028 first, even with no ballots, rules out 2027's round for good.
- **The committee is trusted with the register.** One boat, passed between two accounts, cast two ballots.
  A boat that was removed over her first closing came back with a handicap of the committee's choosing.
  A comparison counted though its author had that boat for a while after casting it.
- **A lone estimate is shown as the fit,** so a small or early closing unseals it.
- **A boat that comes back must have her old handicap,** even if she's another hull (first in NOTES.md).
- **Any stranger can sign up and read the skippers' account names,** which may be e-mail addresses.

### What else was tried, and held
- 1,000 drawn series in 40 clubs, against a model written from README.md: corrected times, shared places,
  discards, ties and rescoring, with boats leaving and coming back, and a restart.
- Misspelt, repeated, fractional and out-of-range fields, odd names, paging, reused idempotency keys,
  and committee members trying to demote one another or the chair.
- About 360,000 drawn rounds through the fit alone, honest and wild, with no panic.
- 1,000 boats with 1,000 full ballots. Honest ones closed in 5 s, and the wildest (chains of 13,500) in
  about a minute. A kill during that count, and then two closings at once under other requests, revised
  the boat that was checked just once. Series of 100 races of 1,000 boats, all tied or not, took under 1 s.
