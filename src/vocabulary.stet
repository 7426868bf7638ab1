// Groups measured durations into the few timings that a remote meant to send.

import sorted/numbers

// The most that any known protocol uses at one level, which is XMP's four bits to an off.
const max_symbols = 16

// The durations from `low` to `high`, which stand for their median.
pub data Symbol { low: u32, high: u32, ticks: u32, count: Size }

// Two neighboring durations are one symbol if they differ by no more than 1/`resolution`. A symbol
// with less than 1/`rarity` of the samples is taken for a glitch, and left out.
pub data Strictness { resolution: Int, rarity: Int? }

// Returns the symbols, shortest first.
pub fn infer(take samples: List<u32>, strictness: Strictness) -> List<Symbol> {
  numbers.sort_u32s(edit samples)
  fewest = if strictness.rarity is some(rarity) { samples.size / rarity } else { 0 }

  var symbols = List<Symbol>(), start = 0
  for end in 1..=samples.size {
    high = samples[end - 1]
    if end < samples.size and Int(samples[end] - high) * strictness.resolution <= high { continue }

    count = end - start
    if count >= fewest {
      symbols.push(Symbol { low: samples[start], high, ticks: samples[start + count / 2], count })
    }

    start = end
  }

  symbols.sort_by(symbol => -symbol.count)
  symbols.truncate(max_symbols)
  symbols.sort_by(symbol => symbol.ticks)
  symbols
}

// Returns the position of the symbol that this duration would belong to, if any.
pub fn find(symbols: [Symbol], duration: u32) -> Size? {
  index = try symbols.find_min_by(symbol => (Int(duration) - symbol.ticks).abs())
  Symbol { low, high, .. } = symbols[index]
  if low - low / 8 <= duration <= Int(high) + high / 8 { index } else { none }
}

test "jitter is grouped, and a glitch is left out unless rare symbols are wanted" {
  samples: List<u32> = [u32(1700), 540, 560, 1680, 590, 1690].repeat(20) + [3000]
  expect infer(samples, Strictness { resolution: 3, rarity: 50 }).map(symbol => symbol.ticks)
    == [560, 1690]
  expect infer(samples, Strictness { resolution: 3, rarity: none }).size == 3
}

test "close symbols are told apart only at a finer resolution" {
  samples: List<u32> = [277, 444, 611, 777]
  expect infer(samples, Strictness { resolution: 3, rarity: none }).size == 3
  expect infer(samples, Strictness { resolution: 8, rarity: none }).size == 4
}

test "only the commonest symbols are kept" {
  samples = List.filled_by(30, i => u32(1) << i) + [1 << 29]
  symbols = infer(samples, Strictness { resolution: 3, rarity: none })
  expect symbols.size == max_symbols and find(symbols, 1 << 29) == 15
  expect find(symbols, 1 << 20) is none and find([], 1) is none
}
