import ./shape { Frame }

// An opening pulse and four symbols, in a frame that's sent again while the button is held.
fn with_symbols(ons: [u32], offs: [u32]) -> Layout {
  gap = Timing { ticks: 0, role: :gap }
  Layout {
    on_count: ons.size,
    off_count: offs.size,
    frames: [Frame { opening_count: 1, symbol_count: 4 }],
    repeat_from: 0,
    timings: (ons + offs).map(ticks => Timing { ticks }) + [gap, Timing { ticks: 900 }, gap],
  }
}

fn members_of(rough: Layout, signals: [List<u32>]) -> List<Member> {
  List.filled_by(signals.size, button => {
    reading = rough.read(signals[button]) else panic("the test's buttons fit")
    Member { button, durations: signals[button], reading }
  })
}

test "the members read as if the layout had never had the other symbols" {
  frame: List<u32> = [900, 300, 100, 500, 100]
  signals: List<List<u32>> = [[900, 100, 100, 300, 100], frame + [5000] + frame + [7000]]
  rough = with_symbols([40, 100, 250], [20, 100, 200, 300, 500])
  var members = members_of(rough, signals)

  wanted = with_symbols([100], [100, 300, 500])
  expect remove(rough, edit members) == wanted
  expect members.map(member => member.reading)
    == members_of(wanted, signals).map(member => member.reading)
}

type Off = Int where 0 <= it < 5
type Repeats = Int where 1 <= it <= 3

test "whichever offs are sent, the members read as if there had been no others" (
  first: ([Off; 2], Repeats),
  others: List<([Off; 2], Repeats)>,
) {
  offs: List<u32> = [100, 200, 300, 400, 500]
  signals = ([first] + others.first_items(each(0, 1, 3))).map(((sent, repeats)) => {
    [900, offs[sent[0]], 100, offs[sent[1]], 100, 5000].repeat(repeats)
  })

  rough = with_symbols([40, 100, 250], offs)
  var members = members_of(rough, signals)
  wanted = with_symbols([100], offs.filter(off => signals.any(s => s[1] == off or s[3] == off)))
  expect remove(rough, edit members) == wanted
  expect members.map(member => member.reading)
    == members_of(wanted, signals).map(member => member.reading)
}

test "a biphase layout keeps a long that nobody sends" {
  rough = Layout { ..with_symbols([100, 200], [100, 200]), is_biphase: true }
  var members = members_of(rough, [[u32(900)].list() + List.filled(8, u32(100))])
  expect remove(rough, edit members) == rough
}
