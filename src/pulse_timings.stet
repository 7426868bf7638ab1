// Learns the timings that one protocol's pulses were meant to have, from buttons that jitter.

import ./bursts { Burst }
import ./clusters { Cluster }
import ./layout { is_on }
import ./scales { Scale }

// A frame's first on and off may be an opening, which needn't be like any symbol.
const opening_size = 2

// An opening has no close neighbors, so jitter may take it 1/`opening_jitter_share` of its length.
const opening_jitter_share = 4

// Fewer first pulses than this may agree on a value by chance.
const least_agreeing = 3

// A pulse that comes once may be a glitch, so a symbol has to come this many times. More captures
// have more glitches, so it also needs 1/`pulse_share` of its level's pulses on top of that, or
// else 1/`frame_share` of the frames at one position.
const least_sightings = 2
const pulse_share = 32
const frame_share = 8

// A real protocol has at most this many symbols at one of its levels. RC6 has as many at both.
const few_symbols = 3

// Symbols are loose if their jitter is over 1/`loose_share` of the shortest timing.
const loose_share = 16.0

pub data PulseTimings { scale: Scale, on: Level, off: Level }

// Each list is in order of length.
pub data Level { symbols: List<Cluster>, openings: List<Cluster> }

pub fn learn(signals: [[u32]]) -> PulseTimings {
  scale = scales.scale_of(signals)
  frames = signals.flat_map(durations => scale.split(durations))
  PulseTimings {
    scale,
    on: learn_level(frames, true, scale),
    off: learn_level(frames, false, scale),
  }
}

data Pulse { position: Size, ticks: Int }

fn learn_level(frames: [Burst], on: Bool, scale: Scale) -> Level {
  var first = List<Int>(), later = List<Pulse>()
  for frame in frames {
    for position, ticks in frame.pulses {
      if is_on(position) != on or ticks == 0 { continue }
      if position < opening_size {
        first.push(ticks)
      } else {
        later.push(Pulse { position, ticks })
      }
    }
  }

  crowds = clusters.find(later.map(pulse => pulse.ticks), scale.step, ticks => scale.reach(ticks))
  symbols = symbols_among(crowds, later, frames.size)

  var openings = List<Int>()
  for run in first.sorted().chunks_by(ticks => symbol_near(symbols, ticks, scale)?.ticks) {
    if symbol_near(symbols, run[0], scale) is some(symbol) and is_sent_as(symbol, run, later) {
      continue
    }

    openings.extend(run)
  }

  // A first pulse that's no longer than the others may be a rare symbol, which has close neighbors.
  longest = symbols.last()?.high else 0
  found = clusters.find(openings, scale.step, ticks => {
    if ticks > longest { ticks / opening_jitter_share } else { scale.reach(ticks) }
  })

  Level { symbols, openings: found }
}

fn symbol_near(symbols: [Cluster], ticks: Int, scale: Scale) -> Cluster? {
  symbol = try clusters.nearest(symbols, ticks)
  if symbol.has(ticks) or (ticks - symbol.ticks).abs() <= scale.reach(symbol.ticks) {
    symbol
  } else {
    none
  }
}

// Whether these first pulses, which are sorted and near the symbol, are that symbol. They aren't if
// several agree on a value that it doesn't have, as RC-MM's opening 278 does beside its symbol 277.
fn is_sent_as(symbol: Cluster, first: [Int], later: [Pulse]) -> Bool {
  middle = first[first.size / 2]

  // So few can only be told apart from the symbol if it has no jitter.
  if first.size < least_agreeing { return symbol.low < symbol.high or symbol.has(middle) }
  symbol.has(middle) and not is_own_value(middle, first, later)
}

// Whether most of the first pulses have exactly this value, and under half as many later ones do.
fn is_own_value(value: Int, first: [Int], later: [Pulse]) -> Bool {
  votes = first.count(ticks => ticks == value)
  is_agreed = votes >= least_agreeing and 2 * votes > first.size
  is_agreed and 2 * later.count(pulse => pulse.ticks == value) < votes
}

// Glitches that happen to be alike aren't a timing. A symbol is common, or else it keeps turning up
// at one place in the frame, as the longest of RC6's does beside its toggle bit.
fn symbols_among(crowds: [Cluster], pulses: [Pulse], frame_count: Size) -> List<Cluster> {
  var positions = List.filled(crowds.size, List<Size>())
  for pulse in pulses {
    if clusters.holder(crowds, pulse.ticks) is some(index) { positions[index].push(pulse.position) }
  }

  least_anywhere = least_sightings + pulses.size / pulse_share
  least_at_one_position = least_sightings + frame_count / frame_share
  var symbols = List<Cluster>()
  for index, found in positions {
    if found.size >= least_anywhere
        or found.sorted().chunks_by(at => at).any(run => run.size >= least_at_one_position) {
      symbols.push(crowds[index])
    }
  }

  symbols
}

fn PulseTimings.level_at(self, position: Size) -> read Level {
  if is_on(position) { @on } else { @off }
}

// Returns the value of the timing that the pulse at this position in a frame has, if any.
pub fn PulseTimings.value(self, position: Size, ticks: u32) -> Int? {
  level = @level_at(position)
  if position >= opening_size {
    return level.symbols[try clusters.holder(level.symbols, ticks)].ticks
  }

  if clusters.holder(level.openings, ticks) is some(index) { return level.openings[index].ticks }
  symbol_near(level.symbols, ticks, @scale)?.ticks
}

// Returns how long the frame's pulses take without their jitter, and how much of that is due to
// pulses that may be glitches.
pub fn PulseTimings.length(self, frame: Burst) -> (Int, Int) {
  var total = 0, excess = 0
  for position, ticks in frame.pulses {
    value = @value(position, ticks) else Int(ticks)
    total += value
    excess += value - @nearest(position, value)
  }

  (total, excess)
}

// Returns the nearest timing's value. An opening that's sent just once may be a glitch itself.
fn PulseTimings.nearest(self, position: Size, ticks: Int) -> Int {
  level = @level_at(position)
  symbol = clusters.nearest(level.symbols, ticks)?.ticks else ticks
  if position >= opening_size { return symbol }
  opening =
    clusters.nearest(level.openings.filter(other => other.count > 1), ticks) else return symbol
  if opening.has(ticks) or (opening.ticks - ticks).abs() < (symbol - ticks).abs() {
    opening.ticks
  } else {
    symbol
  }
}

// Returns the frame's first on and off, with 0 for one that's a symbol or is missing.
pub fn PulseTimings.opening(self, frame: Burst) -> (Int, Int) {
  (@opening_pulse(frame, 0), @opening_pulse(frame, 1))
}

fn PulseTimings.opening_pulse(self, frame: Burst, position: Size) -> Int {
  ticks = frame.pulses.get(position) else return 0
  value = @value(position, ticks) else return ticks
  if @level_at(position).symbols.any(symbol => symbol.ticks == value) { 0 } else { value }
}

// The mean distance of a symbol from its value.
pub fn PulseTimings.jitter(self) -> F64 {
  symbols = @on.symbols + @off.symbols
  if symbols.is_empty() { return 0.0 }
  symbols.sum(symbol => symbol.jitter * F64(symbol.count))
    / F64(symbols.sum(symbol => symbol.count))
}

// Random durations crowd here and there too, but they make many loose symbols at both levels.
fn PulseTimings.are_noise(self) -> Bool {
  min(@on.symbols.size, @off.symbols.size) > few_symbols
    and loose_share * @jitter() > F64(@scale.unit)
}

// Whether over three quarters of a button's pulses are symbols. Its openings don't count, since any
// pulse can be one.
pub fn PulseTimings.recognize(self, durations: [u32]) -> Bool {
  var count = 0, misses = 0
  for frame in @scale.split(durations) {
    for position, ticks in frame.pulses {
      if position < opening_size or ticks == 0 { continue }
      count += 1
      misses += Int(@value(position, ticks) is none)
    }
  }

  4 * misses < count and not @are_noise()
}
