# Reviews

## 2027-01-08, at 185260e
**No bug found.**

### What I tried
All of it ran in a separate program that imports the package.

- 1,200 random ladders and 1.6 million chains, against a checker written in Python. It covered counts, rates, rankings, allowances, the share, each sample's and head start's mode, requests, the 200-message wait and the fallbacks, but not the coin or how retries are split. Nothing differed.
- Those runs had equal modes, exact ties, allowances a microsecond either side of a fit, negative and the largest allowances, sizes of 0 and 2^56, the largest speeds, overheads and attempt counts, unknown modes, unsorted size limits, tuples as peers, and `forget` in mid-run.
- The README's example, the demo, and simulated fades and recoveries.
- Speed, with a hint and a request before every message. A million messages took about 1 s with one peer and 2 s with a million. With 10,000 modes, a message took about 1 ms, tied or not.

### For the owner to decide
These follow the rules as written, but could hurt a user. README.md names all but the last. The worst is first, and the options are the defaults unless given.

*The modem* is the README's three modes with 200-byte messages, so attempts take 707, 207 and 82 ms. *N modes* are 8,000, 16,000, 24,000… bits a second with no overhead and 9-byte messages, so mode 0 takes 9 ms.

1. **A sudden fade loses a run of messages if the mode that works fits alone, but not behind the best.** On the modem with 750 ms, all modes work for 50,000 messages, and then only mode 0. The next 36 messages were all lost. With a `memory` of 1,000 it was 702, and with 10,000 it was 7,000. With 800 ms, the first message got through. README.md doesn't say that the run grows with `memory`. Should a link that stays in trouble start in the slowest mode that fits?
2. **With many dead modes, the 200-message wait saves nothing.** N modes with 9 ms, of which only mode 0 works, and it never fails. Of 10,000 messages after the first 5,000, samples lost 50 with 2 modes, 347 with 8, and 909 with 20 or 64, which is 9%. With 20 ms, 8 or 20 modes lost none. Rule 7 in NOTES.md can be read as one in 200 for the whole link. Should it be?
3. **A request may not speed up recovery with a tight allowance.** Two modes with 9 ms, and mode 1 comes back after about 2,000 messages. It led the ranking after 102 messages on average, and 203 at worst, with a request or without. With 8 modes of which 0 to 4 came back, a request cut the average from 69 to 38 with 9 ms, and from 39 to 6 with 20 ms. Should a request skip the wait?
4. **A wrong hint takes the place of a retry.** On the modem with 1,500 ms, only mode 0 works, 80% of the time. Of 10,000 new peers' first messages, 421 were lost with no hint, and 2,001 with a hint of mode 1. Should a head start leave the best mode its retries?
5. **A link that never samples can stay in the slowest mode, even with a right hint.** On the modem, every mode works and mode 2 is hinted. Mode 0 still led after 1,000 messages with `may_sample: false`, and also with a share of 0 and 750 ms.
6. **Links bunch up after a calm.** 1,000 peers on the modem with 750 ms are polled in turn for 300 rounds, and then mode 2 dies. In one round, 534 were sampled, where the share is 100.
7. **A size limit that's listed twice changes what's borrowed.** Two modes with `borrowing`. Report mode 1 delivered at 10 bytes and lost at 100, and plan 30 bytes with 1 s. Limits of `[16, 64]` give no head start, and `[16, 64, 64]` give one, since the empty class counts toward the distance. Should repeats be ignored?

A request that doesn't expire did no harm: it got one sample, 100,000 messages later.
