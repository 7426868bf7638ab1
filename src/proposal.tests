import random
import ./protocols { Signal }

fn first_guess(signal: Signal) -> Layout { layouts(signal, [signal[..]])[0] }

fn frame_sizes(proposed: Layout) -> List<(Int, Int)> {
  proposed.frames.map(frame => (frame.opening_count, frame.symbol_count))
}

test "NEC has its bits in the offs, and a short frame that repeats" {
  var rng = random.new(each(0..20))
  proposed = first_guess(protocols.jittered(protocols.nec(4, 8, repeats: 3), 60, edit rng))
  expect (proposed.on_count, proposed.off_count) == (1, 2)
  expect frame_sizes(proposed) == [(2, 65), (2, 1)] and proposed.repeat_from == 1
}

test "Sony has its bits in the ons, and one frame that repeats" {
  proposed = first_guess(protocols.sony(1, 21))
  expect (proposed.on_count, proposed.off_count) == (2, 1)
  expect frame_sizes(proposed) == [(2, 23)] and proposed.repeat_from == 0
}

test "Sharp has no opening, and alternates between two frames" {
  proposed = first_guess(protocols.sharp(1, 22, frames: 5))
  expect frame_sizes(proposed) == [(0, 31), (0, 31)] and proposed.repeat_from == 0
}

test "a symbol that one button lacks is learned from its relatives" {
  (signal, relative) = (protocols.rcmm(0), protocols.rcmm(0b00_01_10_11))
  expect layouts(signal, [signal[..], relative[..]]).any(proposed => proposed.off_count == 4)
}

test "a button with no off gets no layout" {
  signal = List.filled(each(0, 1), u32(5))
  expect layouts(signal, [signal[..]]).is_empty()
}
