# Notes

## Open questions about the spec
None.

## Rules that must always hold
1. A chain never takes longer than my message's allowance, even if every attempt in it fails.
2. My message gets a chain whenever one attempt in some mode would fit.
3. Unless it's a sample or a head start, my message goes out first in the mode with the best useful throughput, of those that fit.
4. On each link, no more than the share of messages that I chose are samples.
5. A mode is never sampled if even perfect delivery wouldn't beat the current best.
6. Only the attempts that I report are counted, each once, and only for their own peer, size and mode. Hints, borrowing and requests never count as attempts.
7. Each failing mode risks my messages at most once in 200, unless the link is in trouble and my message's best mode is failing too.
8. On a link in trouble, my chain has a mode as slow as any that fits after the sample, if any, and one attempt in the best.
9. A head start always leaves my message an attempt in the best mode, within its allowance.
10. My message gets a head start only in a mode that its link hasn't tried, and that my hint or that peer's own results favor over the best.
11. My request gets one sample out of turn at most, and only on its own link.
12. When I request a mode, the other modes keep their order in line.
13. A program that imports the package can be released, with no proofs of its own, whichever calls it makes and whatever its type of peer.
14. A larger size never has a lower class, and neither the order of my size limits nor a repeat changes a class or a chain.

A link is *in trouble* while its last four reported attempts, in any modes, were all lost. A mode is *failing* on a link while its own last three there were. A message is *risked* on a sample's mode if the allowance can't hold both the sample and one attempt in its best mode, which is the best that fits it.

## Other rules
- Results fade with traffic, and not with time, so a peer that goes quiet keeps its rates. Old failures don't expire: a rate only changes when its own mode is tried.
- In a chain, each attempt's time is rounded up to a whole microsecond, and is never less than one.
- Modes that aren't known to deliver rank last, untried ones before those whose rate is 0 to the nearest part per million. Any other tie goes to the lower speed, and then to the earlier in the list.
- The most reliable mode is the one with the highest success rate, or the slower of two with the same, of those that fit after one attempt in the best, without taking time that's set aside for another mode. If it's also the runner-up, no other mode takes the runner-up's step.
- Behind a sample, the best mode is the best of the others that fit the rest of the allowance.
- Expected rates only choose the head start. The steps behind it go by the link's own rates.
- Expected throughputs are rounded as the ranking's are, so rounding can decide what would be an exact tie.
- A size class lends its rates however old they are, and even while it's in trouble. It never lends a rate that it only expects.
- The last resort is the mode with the lowest speed, whatever its overhead, or the higher ranked of two with the same. A chain that already has that mode gets no other.
- The last resort only gets time that's left over, unless the link is in trouble. Then it's the slowest mode that fits after the sample, if any, and one attempt in the best, and if it's slower than those, time for one attempt in it is set aside first. If it's also the runner-up or the most reliable mode, it keeps that step, and its time is only set aside once.
- Modes that are worth sampling take turns, starting with the quickest, except that a requested one goes first.
- A request's first chance is the first sample that its mode could have had if it were at the front of the line. It never overrides rules 1, 5 or 7, or a failing mode's wait. Until then it stands, however long that takes, and the other modes take their turns.
- Each failing mode has its own wait of 200 messages, from its last sample, whether or not that was risky. Refused messages don't count. A waiting mode keeps its place in line, and can still be a later step of a chain.
- Each link has its own coin, and its own delay before its first sample, of up to the messages that earn one. Both go by the order in which links were first planned for, reported on or given a request. A forgotten peer's links count as new.
- Only a link's first sample has that delay. A link that has a sample saved up takes it as soon as its coin allows.
- A sample that's due waits one more message on average, so a share of 10% gives about 9%, and 100% about half. The same calls always give the same chains.
- Unused share isn't saved up beyond one sample, and a refused message earns none.
- A report needn't match a planned chain. Any attempt that was made can be reported, in any order.
