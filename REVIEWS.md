# Reviews

## 2027-01-08, at 185260e
**No bug found.**

### What I tried
All of it ran in a separate program that imports the package.

- 1,200 random ladders and 1.6 million chains, against a checker written in Python. It covered counts, rates, rankings, allowances, the share, each sample's and head start's mode, requests, the 200-message wait and the fallbacks, but not the coin or how retries are split. Nothing differed.
- Those runs had equal modes, exact ties, allowances a microsecond either side of a fit, negative and the largest allowances, sizes of 0 and 2^56, the largest speeds, overheads and attempt counts, unknown modes, unsorted size limits, tuples as peers, and `forget` in mid-run.
- The README's example, the demo, and simulated fades and recoveries.
- Speed, with a hint and a request before every message. A million messages took about 1 s with one peer and 2 s with a million. With 10,000 modes, a message took about 1 ms, tied or not.

### For the owner to decide
These follow the rules as written, but could hurt a user. README.md names all but the last. The worst is first, and the options are the defaults unless given.

*The modem* is the README's three modes with 200-byte messages, so attempts take 707, 207 and 82 ms. *N modes* are 8,000, 16,000, 24,000… bits a second with no overhead and 9-byte messages, so mode 0 takes 9 ms.

1. **A sudden fade loses a run of messages if the mode that works fits alone, but not behind the best.** On the modem with 750 ms, all modes work for 50,000 messages, and then only mode 0. The next 36 messages were all lost. With a `memory` of 1,000 it was 702, and with 10,000 it was 7,000. With 800 ms, the first message got through. README.md doesn't say that the run grows with `memory`. Should a link that stays in trouble start in the slowest mode that fits?
2. **With many dead modes, the 200-message wait saves nothing.** N modes with 9 ms, of which only mode 0 works, and it never fails. Of 10,000 messages after the first 5,000, samples lost 50 with 2 modes, 347 with 8, and 909 with 20 or 64, which is 9%. With 20 ms, 8 or 20 modes lost none. Rule 7 in NOTES.md can be read as one in 200 for the whole link. Should it be?
3. **A request may not speed up recovery with a tight allowance.** Two modes with 9 ms, and mode 1 comes back after about 2,000 messages. It led the ranking after 102 messages on average, and 203 at worst, with a request or without. With 8 modes of which 0 to 4 came back, a request cut the average from 69 to 38 with 9 ms, and from 39 to 6 with 20 ms. Should a request skip the wait?
4. **A wrong hint takes the place of a retry.** On the modem with 1,500 ms, only mode 0 works, 80% of the time. Of 10,000 new peers' first messages, 421 were lost with no hint, and 2,001 with a hint of mode 1. Should a head start leave the best mode its retries?
5. **A link that never samples can stay in the slowest mode, even with a right hint.** On the modem, every mode works and mode 2 is hinted. Mode 0 still led after 1,000 messages with `may_sample: false`, and also with a share of 0 and 750 ms.
6. **Links bunch up after a calm.** 1,000 peers on the modem with 750 ms are polled in turn for 300 rounds, and then mode 2 dies. In one round, 534 were sampled, where the share is 100.
7. **A size limit that's listed twice changes what's borrowed.** Two modes with `borrowing`. Report mode 1 delivered at 10 bytes and lost at 100, and plan 30 bytes with 1 s. Limits of `[16, 64]` give no head start, and `[16, 64, 64]` give one, since the empty class counts toward the distance. Should repeats be ignored?

A request that doesn't expire did no harm: it got one sample, 100,000 messages later.

## 2027-01-08, second review, at 8991ad1
**One bug found.** No chain was wrong.

### Bug: a program that calls `plan` can't be released
**Input.** In a new project, run `stet add PATH/TO/ladder radio/ladder`, copy README.md's first example to src/main.stet, commit, and run `stet release`. This shorter program does as well:

```stet
import radio/ladder { Ladder, Mode }

fn main() {
  var rates = Ladder<Text>.new([Mode { bits_per_second: 2400 }])
  _ = rates.plan("a", 4, 1s)
}
```

**Right answer.** The release is built, and the example prints `best mode: 1`. SPEC.md asks for "a package that other programs import", README.md says to use it just this way, and a release is the only build that's meant to be shipped. The program has no `must` line or claim of its own.

**What happened.** Nothing is built, and `stet release` exits with 1. For the example, it prints:

```
deps/radio.ladder/ladder.stet:374:3: error: unproved: This call may not satisfy a `require` clause, and `must only panic explicitly` covers it. This is in package `radio/ladder`. Its author needs to fix it. Also at 496:3.
```

The shorter program fails at 496:3 alone, and one that calls `stats` too can fail at 467:3 as well.

- It's the same with `--fresh`, with `--thorough`, after `stet prove deps`, with `Int` peers, and for the demo as a program of its own. The first finished version (5bda8c7) fails likewise with today's toolchain.
- It's easy to miss. The package's own `stet release` passes, and so do the program's `stet run`, `stet build` and `stet prove`.
- Programs that called only one of `report`, `hint`, `request_sample`, `ranking` and `stats` were released. So was the example, with a scratch copy of the package that lacked its `must` line.

### What else I tried
All of it ran in separate programs that import the package.

- **The later steps and the split of retries,** which the last review left out: 650,000 chains on 2,000 random ladders, against a checker in Python. About 100,000 were on links in trouble. Nothing differed.
- **The coin and the first delay,** also left out. At every share from 1 to 100, none of 1,000 links overspent, and no round had over twice the share. I found no likeness between links' coins, and no rhythm of 2 to 64 messages that starves one kind of message. Polling only every 2nd to 610th link, at 13 strides, gave at most 148 samples in a round of 1,000. Every 987th gave 216.
- **"The same chains as today."** 330,000 plans each, against the versions before requests (8b4a709) and before hints (b360e57). All were the same.
- **Other builds and callers.** The development, plain and JavaScript builds agreed on 166,000 plans, with numbers past 2^53. Nine types of peer gave the same answers, a copied ladder was independent, and eight tasks that shared a ladder lost no report.
- **Memory and time.** A million hinted peers with 8 modes took 600 MB. Five million that came and were forgotten, 1,000 at a time, stayed within 13 MB. With 1,500 size classes and 64 modes, a message took 3 microseconds, or 230 with borrowing.

### For the owner to decide
These follow the rules as written, but could hurt a user. The worst is first. *The modem* and *N modes* are as in the last review, and its items 1 and 2 are related.

1. **Small messages can make a link lose nearly all of its large ones, for good.** On the modem with 900 ms, alternate 250 bytes, which only get through in mode 0, with 70 bytes, which get through in any mode. They share a size class. Of 10,000 large messages, 9,994 were lost if a large one went first, and 2,739 if a small one did. With a size limit at 128, the 9,994 fell to 100. Should README.md warn of this, or the default classes be narrower?
2. **A steady link can lose half its messages while a perfect mode fits.** On the modem with 750 ms, mode 0 always works, mode 1 never, and mode 2 30% of the time. Mode 2 has the best throughput, and mode 0 doesn't fit behind it. Of 10,000 messages, 4,811 were lost, against 429 with 800 ms. Unlike the run after a fade, this doesn't end, and `may_sample: false` doesn't ask for a safer mode. Should a caller be able to put delivery before throughput?
3. **Hopeless messages lift the 200-message wait for the others.** On the modem, only mode 0 works, and messages with 750 ms lost 100 of 10,000. With a message of 600 ms and `may_sample: false` before each, they lost 1,647. Those can't fit mode 0, so each puts the link in trouble. Should losses count toward trouble when the mode that works didn't fit?
4. **One unlucky first attempt sends a new link through every untried mode.** N modes with 9 ms, of which only mode 0 works. Report one loss in it, and send 100 messages. With 8 modes, 14 were lost, and with 64, 39. After a delivery instead, 9 were. With 20 ms, none were. Should a single loss rank a mode below untried ones?
