# Notes

## Open questions about the spec
None.

## Rules that must always hold
1. I can't cast a ballot about a boat that has been mine since the last closing, and nothing that I
   said about a boat counts if she's mine when the round closes.
2. Nobody else can read or change my ballot, and nothing from it is shown before closing.
3. In each wind, only the comparisons that lie on a chain between my boat and the reference make any
   difference to her figure, and with no such chain she keeps her old one. A chain visits no boat twice,
   and may use anyone's comparisons that count.
4. My handicap changes only at a closing, once a season, and by no more than that round's limit. The
   limit changes only when the committee gives a new one.
5. One rival can't outvote several who agree, however long that rival's ballot is. In each wind, if
   all ballots but one agree exactly, and at least two of those compare a pair of boats, the pair's
   fitted gain is within 15 seconds an hour of what they say.
6. My corrected time is rounded once, to a whole second, and equal times share a place.
7. Results stay as they are. A closed round's figures never change, a closing never changes my recorded
   standing, and a boat's leaving changes no race result, series standing or closed report.
8. The order of the ballots, and which way round a comparison is put, make no difference.
9. Nothing that's on a ballot can keep a round from closing, and no ballot is accepted that would leave
   its round unable to close.
10. Once my ballot is accepted, taking my boat away doesn't stop it from counting.
11. My ballot is refused as `contradictory` only if, in one wind, some of its comparisons go round a
    circle and fail to add up by more than 30 for each of them. It's never accepted with such a circle.
12. If I score no more than a rival in every race of a series, and less in one, I rank ahead of her,
    whatever is discarded.
13. A series never names a race that's gone, and my points come from the very places that its races' own
    results show, recorded or rescored.
14. While a boat is out of the fleet, no new race or ballot names her, and no closing gives her a figure.

## Other rules
**Members and boats**
- No mail is sent to confirm an account, even if its name is an e-mail address. So the committee should
  check whose it is before making it a skipper or appointing it. Accounts can't be deleted or renamed.
- A boat has one skipper or none, and a skipper may have several boats but one ballot. A committee
  member who is a skipper votes like any other.
- A sail number that's removed and registered again is the same boat, even with a new name and skipper.
  Comparisons of her still count, and her new handicap rescores her old races. She gets her `revisions`
  back, so a race of an earlier season uses that season's figures.
- The message of `handicap_differs` gives the handicap that she has to come back with.
- Sail numbers and series' names are ordered as text, so 10 comes before 9. A removed boat is listed
  where her sail number would be.

**Ballots and rounds**
- A removed boat is `own_boat` to those who have had her since the latest closing, or ever if there has
  been none, and `unknown_boat` to anyone else. In data from before that was recorded, each boat has had
  just the skipper that she has.
- A comparison still counts if its author had one of its boats only for a while after casting it.
- Someone with no boat can read and withdraw their ballot, but can't cast one (403). If a boat is sold
  during a round, the seller's ballot and the buyer's may both count.
- A ballot that was saved before `contradictory` or `round_full` would have refused it still counts. A round
  with over 1,000 takes replacements, but no new ballot until it has fewer than 1,000.
- A round's year goes by UTC. It has no deadline, and its new handicaps need no approval.
- While a round is `counting`, ballots and changes to the fleet get 409.
- A pair isn't listed as a disagreement if it has no chain to the reference, or all its estimates equal
  the fit.

**Races and series**
- A race keeps the handicaps that its season had when it was recorded. So one that's recorded before its
  season's round closes keeps the previous figures.
- A boat that didn't finish has no time or place.
- Rescoring covers last season's races as they now stand, even those recorded after closing. A boat that
  wasn't in the fleet at closing keeps her recorded allowance.
- A series can be changed or removed at any time, even during a count or after a closing. Its standings,
  recorded or rescored, follow it as it now stands.
- A series with no races, or over 100, gets 400, and a name that isn't allowed gets 404, like any bad path.
  Otherwise its first bad id decides between `unknown_race` and `repeated_race`, and `too_many_discards`
  comes last.
- `race_in_series` names the first such series, in order of name.
