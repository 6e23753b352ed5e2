// Sends readings to a buoy over a simulated modem, as the weather turns bad and clears again.

import ladder { Ladder, Mode }
import random

const size = 200
const allowance = 2s
const messages_per_spell = 300

const modes: List<Mode> = [
  Mode { bits_per_second: 2400, overhead: 40ms },
  Mode { bits_per_second: 9600, overhead: 40ms },
  Mode { bits_per_second: 19_200, overhead: 40ms },
  Mode { bits_per_second: 38_400, overhead: 40ms },
]

type Weather = calm | rain | storm

// The chance that an attempt gets through, in each mode. The ladder has to find this out.
table odds(weather: Weather) -> [F64; 4] {
  :calm  => [1.0, 1.0, 0.99, 0.95]
  :rain  => [0.99, 0.97, 0.85, 0.2]
  :storm => [0.95, 0.8, 0.1, 0.0]
}

type Modem { weather: Weather, noise: random.Rng }

fn Modem.transmit(edit self, mode: Int) -> Bool { @noise.chance(odds(@weather)[mode]) }

// Returns whether the message was delivered.
fn send(edit rates: Ladder<Text>, edit modem: Modem, peer: Text) -> Bool {
  for step in rates.plan(peer, size, allowance).steps {
    for _ in 0..step.attempts {
      is_delivered = modem.transmit(step.mode)
      rates.report(peer, size, step.mode, if is_delivered { :delivered } else { :lost })
      if is_delivered { return true }
    }
  }

  false
}

fn main() {
  var rates = Ladder<Text>.new(modes), modem = Modem { weather: :calm, noise: random.new(1) }
  for weather in [Weather.calm, :rain, :storm, :calm] {
    modem.weather = weather
    var delivered = 0
    for _ in 0..messages_per_spell {
      if send(edit rates, edit modem, "buoy") { delivered += 1 }
    }

    speed = modes[rates.ranking("buoy", size)[0]].bits_per_second
    Console.print("{weather}: {delivered} of {messages_per_spell} delivered, now at {speed} bit/s")
  }
}
