fn pulses(ticks: [u32]) -> List<Timing> { ticks.map(each_one => Timing { ticks: each_one }) }

const a_gap = Timing { ticks: 400, role: :gap }

// Three bits in the offs, and then a short frame for as long as the button is held, as in NEC.
fn with_repeat_code() -> Layout {
  Layout {
    on_count: 1,
    off_count: 2,
    frames: [
      Frame { opening_count: 2, symbol_count: 7 },
      Frame { opening_count: 2, symbol_count: 1 },
    ],
    repeat_from: 1,
    timings: pulses([10, 10, 30])
      + [a_gap]
      + pulses([160, 80])
      + [a_gap]
      + pulses([160, 40])
      + [a_gap],
  }
}

// Two bits in each on, in a frame that's sent again while the button is held.
fn with_four_symbols() -> Layout {
  Layout {
    on_count: 4,
    off_count: 1,
    frames: [Frame { opening_count: 0, symbol_count: 3 }],
    repeat_from: 0,
    timings: pulses([10, 20, 30, 40, 10]) + [a_gap, a_gap],
  }
}

const press: List<u32> = [161, 79, 11, 28, 9, 10, 10, 33, 10]

test "each duration gets the nearest timing, and the symbols give the bits" {
  expect with_repeat_code().read(press)
    == Reading { code: [true, false, true], frame_count: 1, slots: [4, 5, 0, 2, 0, 1, 0, 2, 0] }
  expect with_four_symbols().read([31, 10, 19])?.code == [true, false, false, true]
}

test "a held button repeats, and may end with a gap" {
  reading = try with_repeat_code().read(press + [400, 160, 40, 10, 900, 160, 40, 10, 5000])
  expect reading.frame_count == 3 and reading.slots[9..] == [6, 7, 8, 0, 9, 7, 8, 0, 3]
}

test "a repeated frame has to send the same bits" {
  expect with_four_symbols().read([30, 10, 20, 400, 30, 10, 20])?.frame_count == 2
  expect with_four_symbols().read([30, 10, 20, 400, 30, 10, 10]) is none
}

test "one glitch is tolerated, but not two" {
  var glitched = copy press
  glitched[2] = 99
  expect with_repeat_code().read(glitched) is not none
  glitched[4] = 99
  expect with_repeat_code().read(glitched) is none
}

test "a button of another length doesn't fit" {
  expect with_repeat_code().read(press[..each(0..9)]) is none
  expect with_repeat_code().read(press + [30, 10]) is none
  expect with_repeat_code().read(press + [30, 160, 40, 10]) is none
}

test "a frame that sends bits can't be left out" {
  var layout = with_repeat_code()
  layout.frames[1].symbol_count = 3
  expect layout.read(press) is none
}

test "a biphase layout reads two shorts as the same bit again, and a long as the other bit" {
  biphase = Layout {
    is_biphase: true,
    on_count: 2,
    off_count: 2,
    frames: [Frame { opening_count: 0, symbol_count: 3 }],
    repeat_from: 0,
    timings: pulses([10, 20, 10, 20]) + [a_gap, a_gap],
  }

  expect biphase.read([10, 10, 20, 10, 10])?.code == [true, false, false]
  expect biphase.read([20, 20, 10, 10, 10])?.code == [false, true, true]
  expect biphase.read([20, 20, 10]) is none
}
