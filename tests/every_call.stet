// Makes every call of a ladder. The scripts release this as a program of its own.

import ladder { Ladder, Mode, Options }

// Returns what the calls answered, which doesn't depend on the peer.
fn make_every_call<Peer: Key + Copy + Owned>(peer: Peer) -> Text {
  modes = [Mode { bits_per_second: 2400 }, Mode { bits_per_second: 9600 }]
  var rates = Ladder<Peer>.new(modes, Options { borrowing: true })
  rates.hint(peer, 1)
  rates.request_sample(peer, 200, 1)
  chain = rates.plan(peer, 200, 1s)
  rates.report(peer, 200, 1, :delivered)
  stats = rates.stats(peer, 200, 1)
  rate = stats.success_rate() else panic("mode 1 has been tried")
  learned = rates.ranking(peer, 200)
  rates.forget(peer)
  forgotten = rates.ranking(peer, 200)
  "{chain.is_head_start}, class {rates.size_class(200)}, rate {rate}, {learned} then {forgotten}"
}

fn main() { Console.print(make_every_call<Int>(7)) }
