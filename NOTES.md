# Notes

## Open questions about the spec
None.

## Rules that must always hold
1. I can't cast a ballot about a boat that has been mine since the last closing, and nothing that I
   said about a boat counts if she's mine when the round closes.
2. Nobody else can read or change my ballot, and nothing from it is shown before closing.
3. In each wind, only the comparisons that lie on a chain between my boat and the reference make any
   difference to her figure, and with no such chain she keeps her old one. A chain visits no boat twice,
   and may use anyone's comparisons that count.
4. My handicap changes only at a closing, once a season, and by no more than that round's limit. The
   limit changes only when the committee gives a new one.
5. One rival can't outvote several who agree, however long that rival's ballot is. In each wind, if
   all ballots but one agree exactly, and at least two of those compare a pair of boats, the pair's
   fitted gain is within 15 seconds an hour of what they say.
6. My corrected time is rounded once, to a whole second, and equal times share a place.
7. Results stay as they are. A closed round's figures never change, a closing never changes my recorded
   standing, and a boat's leaving changes no race result, series standing or closed report.
8. The order of the ballots, and which way round a comparison is put, make no difference.
9. Nothing that's on a ballot can keep a round from closing, and no ballot is accepted that would leave
   its round unable to close.
10. Once my ballot is accepted, taking my boat away doesn't stop it from counting.
11. My ballot is refused as `contradictory` only if, in one wind, some of its comparisons go round a
    circle and fail to add up by more than 30 for each of them. It's never accepted with such a circle.
12. If I score no more than a rival in every race of a series, and less in one, I rank ahead of her,
    whatever is discarded.
13. A series never names a race that's gone, and my points come from the very places that its races' own
    results show, recorded or rescored.
14. While a boat is out of the fleet, no new race or ballot names her, and no closing gives her a figure.

## Other rules
- Anyone can sign up, and then read the fleet, the rounds and race results. The committee should check
  whose account a name is before making it a boat's skipper or appointing it. That goes for a name
  that's an e-mail address too, since no mail is sent to confirm it. Accounts can't be deleted or renamed.
- A boat has one skipper or none, and a skipper may have several boats but one ballot. A committee
  member who is a skipper votes like any other.
- A ballot is refused whole (422) if it involves the skipper's own boat or an unknown boat, or compares
  a pair twice, and failing those, if it's `contradictory`. Casting another replaces it, unless that one
  is refused. A contradictory ballot that was accepted before there was that rule still counts.
- When a ballot is cast, a skipper's own boats (`own_boat`) are all that have been registered to them
  since the latest closing, or ever if there has been none, even one that's now removed, which is
  `unknown_boat` to anyone else. Only a closing starts that record afresh, from the skippers of that
  moment. Data that was saved before there was a record starts from the skippers that it has.
- Ownership is checked again at closing. A comparison is then dropped if one of its boats is gone, or is
  its author's at that moment. One that they only had for a while after casting it still counts.
- A ballot counts until its author withdraws or replaces it, or the round is canceled. Someone with no
  boat can read and withdraw theirs, but can't cast one (403). If a boat is sold during a round, the
  seller's ballot and the buyer's may both count.
- A round that had over 1,000 ballots before there was that limit keeps them, and counts them all. They
  can be replaced, but it takes no new one until it has fewer than 1,000.
- A sail number that's removed and registered again is the same boat. Comparisons of her still count,
  her new handicap rescores her old races, and those who have had her still can't name her.
- A boat that has been through a closing comes back with the handicap that she left with, however long
  she was away. Any other gets 409 `handicap_differs`, whose message gives hers. She gets her `revisions`
  back too, so a race of an earlier season uses that season's figures. Her name and skipper may be new.
- Chains are followed in each wind separately, so a boat may get a new figure in one and not the other.
- Ballots whose comparisons don't add up don't "agree exactly" in rule 5, even if they're identical. If
  they say that B is level with A and C with B, but that C gains 90 on A, each pair is 30 off.
- Every boat is fitted before any is limited, so one boat's limit doesn't hold back another.
- Only a boat's whole gain on the reference is rounded, to seconds an hour. A half goes away from zero,
  and so does what's a half to three decimal places.
- A round is for the current year (UTC) or the next. Only one is open at a time, and its season is later
  than any that has closed. It closes when the committee says so, and has no deadline.
- New handicaps take effect at closing. They need no approval, and a closed round can't be reopened.
- Authors stay unnamed after closing. But in a very small fleet the committee may guess who gave a
  disputed pair's lowest or highest estimate: with three boats, only one skipper may compare any two.
- While a round is `counting`, ballots and changes to the fleet are refused (409).
- The committee can't edit a handicap. To correct a boat's before her first closing, remove her and
  register her again.
- A race is scored with the handicaps that its season had when it was recorded, and keeps them. So a race
  that's recorded before its season's round closes keeps the previous figures.
- After a shared place the next is skipped (1, 1, 3). A boat that didn't finish has no time or place.
- Rescoring covers last season's races as they now stand, even those recorded after closing. A boat that
  wasn't in the fleet at closing keeps her recorded allowance.
- A series can be changed or removed at any time, even during a count or after a closing. Its standings,
  recorded or rescored, follow it as it now stands.
- A series with no races, or over 100, gets 400, and a name that isn't allowed gets 404, like any bad path.
  Otherwise its first bad id decides between `unknown_race` and `repeated_race`, and `too_many_discards`
  comes last.
- `race_in_series` names the first such series, in order of name.
- Series' names and sail numbers are ordered as text, so 10 comes before 9. A removed boat is listed
  where her sail number would be.
- A pair isn't listed as a disagreement if it has no chain to the reference, or all its estimates equal
  the fit.
- Sizes: 1,000 boats (not counting any that left), 200 comparisons on a ballot, names of 100 characters,
  sail numbers of 20 capitals, digits or hyphens, allowances from -2,700 to 10,800 (which also limits a
  new figure), gains up to 13,500 either way, and elapsed times from a second to a year.
