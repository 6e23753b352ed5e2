# Notes

## Open questions about the spec
None.

## Rules that must always hold
README.md defines the terms.

1. A chain never takes longer than my message's allowance, even if every attempt in it fails.
2. My message gets a chain whenever one attempt in some mode would fit.
3. Unless it's a sample or a head start, my message goes out first in the mode with the best useful throughput, of those that fit.
4. On each link, no more than the share of messages that I chose are samples. Unused share isn't saved up beyond one sample, and a refused message earns none.
5. A mode is never sampled if even perfect delivery wouldn't beat the current best.
6. Only the attempts that I report are counted, each once, and only for their own peer, size and mode. They needn't match a planned chain, or come in its order.
7. Each failing mode risks my messages at most once in 200, unless the link is in trouble and my message's best mode is failing too. The wait runs from the mode's last sample, risky or not, and refused messages don't count. A waiting mode keeps its place in line, and can still be a later step of a chain.
8. On a link in trouble, my chain has a last resort that's as slow as any mode that fits the spare time. On any link, the slowest mode is the one with the lowest speed, whatever its overhead, or the higher ranked of two with the same. If it already has a step, it keeps that one and the chain gets no other last resort. Its time is only ever set aside once.
9. My message gets a head start only in a mode that its link hasn't tried, and that my hint or that peer's own results favor over the best. It always leaves time for an attempt in the best mode.
10. My request gets one sample out of turn at most, and only on its own link. The other modes keep their order in line.
11. A program that imports the package can be released, with no proofs of its own, whichever calls it makes and whatever its type of peer.
12. A larger size never has a lower class, and neither the order of my size limits nor a repeat changes a class or a chain.

## Other rules
- Results fade with traffic, and not with time, so a peer that goes quiet keeps its rates. A rate only changes when its own mode is tried.
- In a chain, each attempt's time is rounded up to a whole microsecond, and is never less than one.
- Modes that aren't known to deliver rank last, untried ones before those whose rate is 0 to the nearest part per million. Any other tie goes to the lower speed, and then to the earlier in the list.
- The most reliable mode is the one with the highest success rate, or the slower of two with the same, of those that fit the spare time without taking any that's set aside for another mode. If it's also the runner-up, no other mode takes the runner-up's step.
- Expected throughputs are rounded as the ranking's are, so rounding can decide what would be an exact tie.
- A size class lends its rates however old they are, and even while it's in trouble. It never lends a rate that it only expects.
- Of the candidates that have never been sampled, the quickest goes first.
- A link's coin and its first delay both go by the order in which links were first planned for, reported on or given a request, and a forgotten peer's links count as new. The delay is up to the messages that earn one sample, and only the first sample has it. The coin puts off any sample by one message on average, so a share of 10% gives about 9%, and 100% about half.
