# Notes

## Open questions about the spec
- **Do results fade with time, or with traffic?** With traffic: each reported attempt makes the earlier ones for that peer and size count for less. That needs no clock, and one setting suits both a message a minute and thousands a second. But a peer that goes quiet keeps its old rates until it's used again.
- **May a sample take the room of the best mode?** Yes. When the allowance can't hold both, the sample goes first and the rest of the chain is whatever still fits, which may be nothing. Otherwise a sender whose allowance is always tight could never find a better mode. Take modes of 9, 3 and 2 ms, and an allowance of 10 ms. If only the slowest works, samples lose 9% of the messages, for good. If a sample had to leave room for the best mode, none would be lost, but a clear link would stay in the slowest mode and take 4.5 times as long.
- **Should a mode's old failures expire?** They don't. Their weight fades, but a rate only changes when its own mode is tried. So a slow mode whose only attempt failed long ago ranks below modes that are failing now, until it's sampled or their rates reach 0. With the modes above and 12 ms, a sudden fade then loses about 30 messages, or 190 with no sampling. Always setting time aside for the last resort would prevent that, at the cost of retries.
- **Is the share per link, or for the whole ladder?** Per link. Every link tosses the same coin, so peers that are polled in turn can all be sampled in the same round. One budget would spread those samples out, but would let one peer's traffic change another's chains.
- **What if not even one attempt fits the allowance?** The message is refused. It gets neither an empty chain nor one that runs over.

## Rules that must always hold
1. A chain never takes longer than my message's allowance, even if every attempt in it fails.
2. My message gets a chain whenever one attempt in some mode would fit.
3. Unless it's a sample, my message goes out first in the mode with the best useful throughput, of those that fit.
4. No more than the share of messages that I chose are samples.
5. A mode is never sampled if even perfect delivery wouldn't beat the current best.
6. Only the attempts that I report are counted, each once, and only for their own peer, size and mode.

## Other rules
- In a chain, each attempt's time is rounded up to a whole microsecond, and is never less than one.
- Modes that aren't known to deliver rank last, untried ones before those whose rate is 0 to the nearest part per million. Any other tie goes to the lower speed, and then to the earlier in the list.
- The most reliable mode is the one with the highest success rate, or the slower of two with the same, of those that fit after one attempt in the best. If it's also the runner-up, no other mode takes the runner-up's step.
- Behind a sample, the best mode is the best of the others that fit the rest of the allowance.
- The last resort only gets time that's left over, and a chain that already has that mode gets no other.
- Modes that are worth sampling take turns, starting with the quickest.
- A sample that's due waits one more message on average, so a share of 10% gives about 9%, and 100% about half. The same calls always give the same chains.
- Unused share isn't saved up beyond one sample, and a refused message earns none.
- A report needn't match a planned chain. Any attempt that was made can be reported, in any order.
