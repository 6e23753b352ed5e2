// Picks among faster but more fragile sending modes from recent delivery results, and gives every
// message a fallback chain that fits its time allowance.

pub module

must only panic explicitly

import ./core/history
import ./core/modes

pub type Mode = modes.Mode
pub type BitsPerSecond = modes.BitsPerSecond
pub type Overhead = modes.Overhead
pub type Memory = history.Memory
pub type Outcome = history.Outcome
pub type Stats = history.Stats
pub type PartsPerMillion = history.PartsPerMillion
