# Reviews

The four bugs below are fixed, and a ballot with a large slip in a circle is now refused. The owner has
settled the other questions as built.

## 2027-01-09, at bd99d20

Two bugs, both in the fit, and both seen through the built server. In the examples every boat starts on
0, the reference is A, the limit is 30 and the wind is light.

### 1. A dispute about one boat moves another that nobody disputes, even the disputer's own
- **Input.** Cy is C's skipper, and Ann has some other boat. Ann says that B gains 0 on A, and that C
  gains 20 on A. Cy says only that B gains -200 on A. The round is closed.
- **Right answer.** C gets 20. Her only comparison is directly with the reference, and README.md says
  that "a skipper whom nobody contradicts is believed, about one boat or a whole class". SPEC.md means
  to keep a skipper's word out of their own boat's handicap, and no chain to C goes through Cy's ballot.
- **What it did.** C is `fitted` at -30 and gets -30, the whole limit in the wrong direction, and in
  Cy's favor. The report lists A and C as a disagreement of 50, though it has just the one estimate.
  If Cy says 200, C is fitted at 70.
- It needs no ill will. If Ann says 100 for B and Bob, by a slip of the sign, -100, C gets -30 too.
- C does get 20 if Cy casts nothing, if Ann's two comparisons come from two skippers, or if a second
  skipper joins Cy and Ann is outvoted on B.

### 2. A fitted gain can be rounded to the wrong second (small)
- **Input.** Four skippers give one comparison each: B gains 0 on A, B gains 41 on A, C gains 2 on B,
  and C gains 3 on B.
- **Right answer.** Each pair meets in the middle, so C gains exactly 20.5 + 2.5 = 23, and gets 23.
- **What it did.** C is `fitted` at 24, and gets 24.
- Likewise, with one skipper's 20 for B on A, and -2 and -3 for C on B, C's gain is 17.5. NOTES.md sends
  a half away from zero, to 18. She gets 17.

### For the owner to decide
Each was tried, and could hurt someone. README.md or NOTES.md allows most of them.
- **A skipper can set their own boat's figure through a chain.** Ann says that C is level with B, and
  C's skipper, whom nobody contradicts, that B gains -200 on A. C gets -30.
- **Sail numbers can decide a disputed figure.** Take the five ballots `D-B 15, C-B -165, A-B 60`;
  `A-B -40`; `C-A -140, B-A 40, D-A -50`; `A-D -150`; and `C-D -185`. D gets 7. Rename B, C and D to
  D, B and C throughout, and the same boat gets -30. Neither page mentions this.
- **Correcting a race can lose it.** README.md says to remove it and record it again. If one of its boats
  has left, the removal works and the new race gets 422 `unknown_boat`, until she's registered again.
- **Correcting a race can change its winner.** One that was recorded before its season's round closed
  gets the new handicaps when it's recorded again, even with the same times.
- **Two years' changes can come in one day.** Closing 2027 and then 2028 took B from 0 to 60. And closing
  2028 first, even with no ballots, rules out 2027's round for good.
- **The committee is trusted with the register.** One boat, passed between two accounts, cast two ballots.
  A boat that was removed over her first closing came back with a handicap of the committee's choosing.
  A comparison counted though its author had that boat for a while after casting it.
- **A lone estimate is shown as the fit,** so a small or early closing unseals it.
- **A boat that comes back must have her old handicap,** even if she's another hull (first in NOTES.md).
- **Any stranger can sign up and read the skippers' account names,** which may be e-mail addresses.

### What else was tried, and held
- 1,000 drawn series in 40 clubs, against a model written from README.md: corrected times, shared places,
  discards, ties and rescoring, with boats leaving and coming back, and a restart.
- Misspelt, repeated, fractional and out-of-range fields, odd names, paging, reused idempotency keys,
  and committee members trying to demote one another or the chair.
- About 360,000 drawn rounds through the fit alone, honest and wild, with no panic.
- 1,000 boats with 1,000 full ballots. Honest ones closed in 5 s, and the wildest (chains of 13,500) in
  about a minute. A kill during that count, and then two closings at once under other requests, revised
  the boat that was checked just once. Series of 100 races of 1,000 boats, all tied or not, took under 1 s.

## 2027-01-09, second review, at c974110

Two more bugs, both seen through the built server. The code hasn't changed since the first review, so its
two are still open. As there, every boat starts on 0, the reference is A, the limit is 30 and the wind is
light. `B-A 20` says that B gains 20 on A, and a semicolon starts another skipper's ballot. No author has
a boat that's named.

### 1. A boat that several skippers agree on, and nobody disputes, is moved the wrong way
- **Input.** Six ballots: `C-A 20, B-A 100`; `C-A 20, B-A 100`; `C-A 20`; `B-A 0`; `B-A 0`; and `B-A 0`.
- **Right answer.** C gets 20. All three who name her say so, directly against the reference, and she's
  compared with nothing else. README.md believes a skipper whom nobody contradicts, and SPEC.md reduces
  the pull of outliers. The only dispute is about B, and is settled at 0 by three to two.
- **What it did.** C is `fitted` at -30, and gets -30. The report lists A and C as a disagreement of 50,
  with three estimates that are all the same.
- **Agreement makes it worse.** Take `C-A 20` off the second ballot and drop the third, so that only one
  skipper says it, and C gets 20.
- Two unrelated slips do it too, though each is outvoted: `C-A 20, B-A 200`; `C-A 20, D-A 200`; `C-A 20`;
  `B-A 0, D-A 0`; and `B-A 0, D-A 0`. B and D get 4, and C is fitted at -83 and gets -30.
- It's like the first review's bug 1, but that one needs a tie and goes away once the dispute has a
  majority. This one has a majority, so test a cure for either against both. Rule 5 doesn't cover it, since
  two ballots dissent.

### 2. Too many full ballots leave a round `counting` for good (unlikely, but there's no way out)
- **Input.** 1,000 boats with 20-digit sail numbers, which the committee passes on until 3,000 members have
  cast. Each ballot has 200 separate pairs, in both winds, within 10 of the truth. All are accepted, and
  the round is closed.
- **Right answer.** It closes, by rule 9 of NOTES.md, which sets no limit on the number of ballots. Or else
  the ballots that can't be counted are refused when they're cast.
- **What it did.** Closing gets 500, "this needs more than a request's memory limit", and does so again after
  a restart, even with `STET_MEMORY=16G`. Canceling the round, withdrawing a ballot, registering a boat and
  opening next year's round all get 409.
- 2,000 such ballots close, in 25 s, so it takes more than two voters for each boat of the largest fleet.

### For the owner to decide
- **A slip that breaks a circle on one ballot isn't treated as an outlier.** With `B-A 20, C-B 100, C-A -120`
  (a wrong sign) and `B-A 20`, both skippers say 20 and B gets -20. With 1200 for -120 she's fitted at 200.
  NOTES.md allows it, but the ballot is accepted with no warning, and anyone who compares every pair of a
  few boats can do it.
- **The choice of reference can change which boat is the faster.** Take `B-C -150, A-C 140`;
  `B-C 150, A-C -140`; and `B-A -10, C-A 140`. B is fitted to gain -45 on A if A is the reference, and 25
  if B is. Neither page mentions this.
- **No password can be changed or reset, and no chair can be dismissed.** A new `CHAIR_PASSWORD` is ignored.
  A new `CHAIR_NAME` adds a second chair, who gets 403 for dismissing the first. So a chair who leaves the
  club, or whoever learns that password, keeps full control.
- **Correcting a mistyped first handicap doesn't correct her races.** B was registered with 500 for 50,
  raced, and was registered again as NOTES.md says. Her race still uses 500.

### What else was tried, and held
- Data saved by the builds at d719b21, ee4d321 and 22c6850, with one round closed and one open. It read the
  same, and a boat could then leave, come back and be counted.
- Each data file cut short, emptied, altered or removed, after a kill and after a clean stop. The server had
  all its data or refused to start. A linked folder worked, a second server was refused, and writes got 503
  once the folder was replaced in use.
- During a count: the closer dismissed, logged out or hanging up, SIGTERM, a repeat with the same key, and
  21 closings at once. Each round closed, at once or on a repeat, with the same figures.
- 1,000 full ballots of separate pairs, honest or wild, closed in about 10 s, and the wildest chains in 132 s.
- 2.7 million drawn rounds through the fit alone, with one rival against ballots that agree to within 1, 5 or
  10, and no circle on any ballot. No pair that two of those compare ended over 45 outside their estimates.
- README.md's example, member names that need escaping in a path, paging while races are removed, two skippers
  with one idempotency key, and canceling and reopening a round.
