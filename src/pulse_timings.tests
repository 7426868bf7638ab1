import random
import ./protocols { Signal, jittered, nec }

fn learn_from(signals: [Signal]) -> PulseTimings { learn(signals.map(signal => signal[..])) }

// The values of a level's symbols, and of its openings.
fn Level.summary(self) -> (List<Int>, List<Int>) {
  (@symbols.map(symbol => symbol.ticks), @openings.map(opening => opening.ticks))
}

test "symbols and openings are found for each level, and gaps are left out" {
  learned = learn_from(List.filled_by(8, i => nec(4, i, repeats: Int(i == 3))))
  expect learned.on.summary() == ([560], [9000])
  expect learned.off.summary() == ([560, 1690], [2250, 4500])
}

test "a frame that has no opening begins with its symbols" {
  learned = learn_from(List.filled_by(8, i => protocols.sharp(i, 7)))
  expect learned.on.summary() == ([320], []) and learned.off.summary() == ([680, 1680], [])
}

test "an opening that's always a little off a symbol keeps its own value" {
  learned = learn_from(List.filled_by(8, i => protocols.rcmm(0x1b2c00 + i)))
  expect learned.off.summary() == ([277, 444, 611, 778], [278])
}

test "rare symbols aren't merged for coming first in a frame" {
  firsts = [u32(1440), 1576]
  learned = learn_from(
    firsts.list().map(first => [u32(210), first].list() + [u32(210), 760, 210, 2800].repeat(4))
  )
  expect learned.off.summary() == ([760, 2800], [1440, 1576])
}

test "a pulse that RC6 sends only beside its toggle bit is a symbol" {
  learned = learn_from(List.filled_by(32, i => protocols.rc6(4, i, toggle: i % 4 == 0)))
  expect learned.on.summary() == ([444, 888, 1332], [2664])
}

test "glitches have no timing, even if they're alike" {
  var signals = List.filled_by(8, i => nec(4, i))
  (signals[0][10], signals[1][10], signals[2][30]) = (1260, 1270, 1250)
  learned = learn_from(signals)
  expect learned.value(10, 1260) is none and learned.value(10, 560) == 560
}

test "a button with jitter is recognized, and a garbled one isn't" {
  var rng = random.new(each(0..8))
  var signals = List.filled_by(8, i => jittered(nec(4, i), 100, edit rng))
  signals.push(protocols.noise(67, edit rng))
  learned = learn_from(signals)
  expect signals.map(signal => learned.recognize(signal)) == List.filled(8, true) + [false]
}
