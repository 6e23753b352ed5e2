// Picks among faster but more fragile sending modes from recent delivery results, and gives every
// message a fallback chain that fits its time allowance.

pub module

must only panic explicitly

import ./core/modes

pub type Mode = modes.Mode
pub type BitsPerSecond = modes.BitsPerSecond
pub type Overhead = modes.Overhead
