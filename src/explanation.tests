import ./captures { Button }
import ./protocols { Signal }

fn explained(signals: [Signal]) -> List<Text> {
  buttons = List.filled_by(signals.size, i => Button { name: "{i}", durations: signals[i] })
  explain(Device { name: "tv", buttons }).lines().map(line => copy line)
}

test "NEC's opening, inverted command and repeat code are shown" {
  signals = [0, 1, 2, 3].map(command => protocols.nec(4, command, repeats: 2)) + [[7]]
  expect explained(signals) == [
    "[tv]",
    "description of 0, 1, 2, 3",
    "  symbols: on 560, off 560 1690",
    "  frame 1: opening 9000 4500, bits 00100000 11011111 xx000000 ~~111111, gap 40020",
    "  frame 2: opening 9000 2250, gap 96190",
    "  repeats from frame 2",
    "  bits 24-25: the inverse of bits 16-17",
    "  size: 268 bits, and 2 bits a button, with 2 for its code",
    "stored separately: 4",
  ]
}

test "RC5's biphase symbols, period and copied bit are shown" {
  expect explained([0, 1, 6, 7].map(command => protocols.rc5(5, command))) == [
    "[tv]",
    "description of 0, 1, 2, 3",
    "  biphase symbols: on 889 1778, off 889 1778",
    "  frame 1: opening none, bits 10001010 00x=x, period 113778",
    "  repeats from frame 1",
    "  final period 113778",
    "  bit 11: a copy of bit 10",
    "  size: 156 bits, and 2 bits a button, with 2 for its code",
  ]
}
