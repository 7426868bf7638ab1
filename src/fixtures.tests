// Builds the packer's own values for the other tests. Real signals are in protocols.tests.

import ./captures { Button, Device }
import ./layout { Layout }
import ./protocols { Signal }
import ./shape { Frame, Timing }
import ./timing { Member }

// The buttons are named b0, b1 and so on.
pub fn device_of(name: Str, signals: [Signal]) -> Device {
  buttons = List.filled_by(signals.size, i => Button { name: "b{i}", durations: signals[i] })
  Device { name, buttons }
}

// An opening pulse and a few symbols, in a frame that's sent again while the button is held.
pub fn one_frame(ons: [u32], offs: [u32], opening: u32 = 900, symbol_count: Size = 4) -> Layout {
  gap = Timing { ticks: 0, role: :gap }
  Layout {
    on_count: ons.size,
    off_count: offs.size,
    frames: [Frame { opening_count: 1, symbol_count }],
    repeat_from: 0,
    timings: (ons + offs).map(ticks => Timing { ticks }) + [gap, Timing { ticks: opening }, gap],
  }
}

pub fn members_of(rough: Layout, signals: [Signal]) -> List<Member> {
  from signals

  List.filled_by(signals.size, button => {
    reading = rough.read(signals[button]) else panic("the layout reads the test's buttons")
    Member { button, durations: signals[button], reading }
  })
}
