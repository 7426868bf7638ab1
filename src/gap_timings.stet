// Learns what one protocol's gaps were meant to be. Some remotes wait a fixed time after each
// frame, and others start frames at a fixed rate, so that each gap depends on its frame's bits.

import ./bit_stream { width_of }
import ./clusters { Cluster }

// Jitter may take a gap or a period 1/`gap_share` of its length.
const gap_share = 5

// Roughly how many bits a timing takes in a description.
const timing_size = 16

// Gaps of another kind have a rhythm if they're within this many times its jitter.
const jitters_apart = 5.0

// A protocol has few rhythms, so a kind of gap is only compared with this many.
const rhythms_to_try = 8

// Gaps that follow different openings may differ, and so may the one that ends a button.
pub data Kind { opening: (Int, Int), is_final: Bool }

// `elapsed` is the time that its frame's pulses take without their jitter. `excess` is the part of
// that which is due to odd pulses, and so counts toward the period only if those aren't glitches.
pub data Gap { ticks: u32, elapsed: Int, excess: Int = 0, kind: Kind }

// `members` are positions in the gaps, and `timings` are of their periods or of the gaps
// themselves.
data Rhythm { members: List<Size>, is_period: Bool, timings: List<Cluster> }

// Returns what each gap was meant to be, or none if it has no timing. `step` is the receiver's, and
// `jitter` that of the pulses.
pub fn values(gaps: [Gap], step: Int, jitter: F64) -> List<u32?> {
  var meant: List<u32?> = List.filled(gaps.size, none)
  for members in pool(gaps, step, jitter) {
    rhythm = rhythm_of(gaps, members, step)
    for index in members { meant[index] = rhythm.value(gaps[index]) }
  }

  if jitter == 0.0 { keep_deliberate(edit meant, gaps, step) }
  meant
}

// Where the pulses are exact, a gap or a period that comes twice is no accident, as when a code
// table gives some buttons a longer one. So it isn't moved by more than a receiver's step.
fn keep_deliberate(edit meant: [u32?], gaps: [Gap], step: Int) {
  for is_period in [false, true] {
    var counts = Map<Int, Int>()
    for gap in gaps { counts.increment(gap.measure(is_period)) }
    for i, gap in gaps {
      is_repeated = counts.get(gap.measure(is_period)) != 1
      if is_repeated and meant[i] is some(value) and (Int(value) - gap.ticks).abs() > step {
        meant[i] = gap.ticks
      }
    }
  }
}

// Groups the gaps by kind, and joins the kinds that differ only by jitter, beginning with the
// commonest.
fn pool(gaps: [Gap], step: Int, jitter: F64) -> List<List<Size>> {
  kinds = List.filled_by(gaps.size, i => Size(i)).group_by(index => gaps[index].kind).values()
  var rhythms = List<Rhythm>()
  for members in kinds.sorted_by(members => -members.size) {
    found = rhythms.first_items(rhythms_to_try).find_where(rhythm => {
      2 * members.count(index => rhythm.has(gaps[index], jitter)) > members.size
    })

    if found is some(at) {
      rhythms[at].members.append(members)
    } else {
      rhythms.push(rhythm_of(gaps, members, step))
    }
  }

  rhythms.map(rhythm => rhythm.members)
}

// Chooses whichever of gaps and periods is steadier, and gaps if there's nothing in it.
fn rhythm_of(gaps: [Gap], members: [Size], step: Int) -> Rhythm {
  lengths = members.map(index => gaps[index].measure(false))
  periods = members.map(index => gaps[index].measure(true))
  by_length = clusters.find(lengths, step, ticks => ticks / gap_share)
  by_period = clusters.find(periods, step, ticks => ticks / gap_share)
  is_period = scatter(periods, by_period) < scatter(lengths, by_length)
  Rhythm { members, is_period, timings: if is_period { by_period } else { by_length } }
}

// Roughly how many bits it takes to give the timings, and to correct them to the samples.
fn scatter(samples: [Int], timings: [Cluster]) -> Int {
  timing_size * timings.size
    + samples.sum(sample => width_of((sample - nearest(timings, sample).ticks).abs()))
}

fn nearest(timings: [Cluster], sample: Int) -> Cluster {
  clusters.nearest(timings, sample) else panic("each kind has a gap, so it has a timing")
}

fn Gap.measure(self, is_period: Bool) -> Int {
  if is_period { @elapsed + @ticks } else { Int(@ticks) }
}

// Measures the gap with its frame's excess or without, whichever comes nearer to a timing.
fn Rhythm.sample(self, gap: Gap) -> Int {
  whole = gap.measure(@is_period)
  if @is_period and @error(whole - gap.excess) < @error(whole) { whole - gap.excess } else { whole }
}

fn Rhythm.error(self, sample: Int) -> Int { (sample - nearest(@timings, sample).ticks).abs() }

fn Rhythm.has(self, gap: Gap, least_jitter: F64) -> Bool {
  sample = @sample(gap)
  F64(@error(sample)) <= jitters_apart * max(nearest(@timings, sample).jitter, least_jitter)
}

fn Rhythm.value(self, gap: Gap) -> u32? {
  if clusters.holder(@timings, gap.measure(@is_period)) is none { return none }
  sample = @sample(gap)
  u32.of(gap.ticks + nearest(@timings, sample).ticks - sample)
}
