import ./fixtures { members_of, one_frame }

test "the members read as if the layout had never had the other symbols" {
  frame: List<u32> = [900, 300, 100, 500, 100]
  signals: List<List<u32>> = [[900, 100, 100, 300, 100], frame + [5000] + frame + [7000]]
  rough = one_frame([40, 100, 250], [20, 100, 200, 300, 500])
  var members = members_of(rough, signals)

  wanted = one_frame([100], [100, 300, 500])
  expect remove(rough, edit members) == wanted
  expect members.map(member => member.reading)
    == members_of(wanted, signals).map(member => member.reading)
}

type Off = Int where 0 <= it < 5
type Repeats = Int where 1 <= it <= 3

test "whichever offs are sent, the members read as if there had been no others" (
  first: ([Off; 2], Repeats),
  others: List<([Off; 2], Repeats)>,
) {
  offs: List<u32> = [100, 200, 300, 400, 500]
  signals = ([first] + others.first_items(each(0, 1, 3))).map(((sent, repeats)) => {
    [900, offs[sent[0]], 100, offs[sent[1]], 100, 5000].repeat(repeats)
  })

  rough = one_frame([40, 100, 250], offs)
  var members = members_of(rough, signals)
  wanted = one_frame([100], offs.filter(off => signals.any(s => s[1] == off or s[3] == off)))
  expect remove(rough, edit members) == wanted
  expect members.map(member => member.reading)
    == members_of(wanted, signals).map(member => member.reading)
}

test "a biphase layout keeps a long that nobody sends" {
  rough = Layout { ..one_frame([100, 200], [100, 200]), is_biphase: true }
  var members = members_of(rough, [[u32(900)].list() + List.filled(8, u32(100))])
  expect remove(rough, edit members) == rough
}
