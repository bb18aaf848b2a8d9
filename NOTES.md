# Notes

## Open questions
- **What safety factor is enough?** The spec gives none. It's 1.5 unless the site file says otherwise.
- **How near is "nearly parallel"?** Less than 5° between the planes, unless the site file says otherwise.
- **What does one water pressure mean?** It's taken as the average over a joint set's whole side of a
  wedge, on every bench. So a thin wedge in wet joints is lifted off them, and has a safety factor of 0.
- **Do joints have cohesion?** The spec lists only friction, so they have none, which errs on the safe side.

## Rules that must always hold
1. Every pair of joint sets is classified exactly once for each face.
2. A nearly parallel pair is marked as forming no wedge.
3. A plane that would be in tension contributes no friction.
4. The forces on a wedge balance, so its safety factor is the one that I'd get by hand.
5. The bolts that I'm told to put in hold the wedge at my target. Their count is rounded up to whole bolts.
6. A face that I'm told needs no bolts has nothing on it below my target.
7. A mistake in my site file is refused, and never turned into a safety factor.
