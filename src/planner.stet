// Decides which of a device's buttons share a description, by how many bits each choice takes.

import ./captures { Button }
import ./description { Description, describe, encode_separate }
import ./layout { Frame, Layout, Reading }
import ./outliers
import ./proposal
import ./timing { Member }
import ./unsent_symbols

// Layouts are compared on this many buttons, so the search needn't grow with the device.
const sample_size = 64

// A button that's in none of the descriptions is to be stored separately.
pub fn plan(buttons: [Button]) -> List<Description> {
  separate_sizes = buttons.map(button => encode_separate(button.durations).size())
  planner = Planner { buttons, separate_sizes }

  var descriptions = List<Description>(), waiting = List.filled_by(buttons.size, i => Size(i))
  while not waiting.is_empty() {
    var sample = waiting.split_off(max(waiting.size - sample_size, 0))
    seeds = planner.seeds(sample)
    if planner.best_family(seeds, sample) is some(found) {
      var family = found
      remove_members(edit sample, family.members)

      // A layout that suits just one of the sample isn't worth trying on a whole large device.
      if family.members.size > 1 { sample = replace(edit waiting, []) + sample }
      latecomers = planner.read_all(family.description.layout, sample)
      if not latecomers.is_empty() {
        remove_members(edit sample, latecomers)
        family = family_of(family.description.layout, family.members + latecomers)
      }

      descriptions.append(planner.divide(family))
    } else {
      sample.retain(button => not seeds.has(button))
    }

    waiting.append(sample)
  }

  descriptions
}

type Planner { buttons: [Button], separate_sizes: List<Size> }

data Family { members: List<Member>, description: Description }

fn family_of(rough: Layout, take members: List<Member>) -> Family {
  from members

  trimmed = unsent_symbols.remove(rough, edit members)
  description = describe(trimmed, members)
  Family { members, description }
}

fn remove_members(edit buttons: List<Size>, members: [Member]) {
  taken = Set.of(members.map(member => member.button))
  buttons.retain(button => not taken.has(button))
}

// The longest button shows how the remote repeats, and the others guard against its being odd.
fn Planner.seeds(self, sample: [Size]) -> List<Size> {
  by_length = sample.sorted_by(button => @buttons[button].durations.size)
  var seeds = List<Size>()
  for rank in [by_length.size - 1, by_length.size / 2, 0] { seeds.push_unique(by_length[rank]) }
  seeds
}

// Two layouts that agree on all this give the same description, or very nearly.
data Attempt {
  is_biphase: Bool,
  symbol_counts: (Size, Size),
  frames: List<Frame>,
  buttons: List<Size>,
}

// Returns the family that saves the most bits, if any saves some.
fn Planner.best_family(self, seeds: [Size], sample: [Size]) -> Family? {
  from self

  var best: Family? = none, best_saving = 0, attempts = List<Attempt>()
  for seed in seeds {
    durations = @buttons[seed].durations
    relatives = sample
      .map(button => @buttons[button].durations[..])
      .filter(other => other.size == durations.size)

    for proposed in proposal.layouts(durations, relatives) {
      members = @read_all(proposed, sample)
      attempt = Attempt {
        is_biphase: proposed.is_biphase,
        symbol_counts: (proposed.on_count, proposed.off_count),
        frames: proposed.frames,
        buttons: members.map(member => member.button),
      }

      if members.is_empty() or attempts.has(attempt) { continue }
      attempts.push(attempt)
      family = family_of(proposed, members)
      saving = @separate_size(family.members) - family.description.size()
      if saving > best_saving { (best, best_saving) = (family, saving) }
    }
  }

  best
}

// Splits outliers off for as long as that saves bits, and drops any part that saves none itself.
fn Planner.divide(self, take whole: Family) -> List<Description> {
  var descriptions = List<Description>(), parts: List<Family> = [whole]
  while parts.pop() is some(family) {
    if @best_split(family) is some((staying, leaving)) {
      parts.push(leaving)
      parts.push(staying)
    } else if family.description.size() < @separate_size(family.members) {
      descriptions.push(family.description)
    }
  }

  descriptions
}

fn Planner.best_split(self, family: Family) -> (Family, Family)? {
  from self

  // Each button would need about one more bit, to say which part it's in.
  var best: (Family, Family)? = none, size_to_beat = @size_of(family) - family.members.size
  for leaves in outliers.suggestions(family.description, family.members) {
    var staying = List<Member>(), leaving = List<Member>()
    for i, member in family.members {
      edit part = if leaves[i] { leaving } else { staying }
      part.push(@member(member.button, member.reading))
    }

    rough = family.description.layout
    parts = (family_of(rough, staying), family_of(rough, leaving))
    size = @size_of(parts.0) + @size_of(parts.1)
    if size < size_to_beat { (best, size_to_beat) = (parts, size) }
  }

  best
}

// The bits that these buttons would take, described or separate, whichever is fewer.
fn Planner.size_of(self, family: Family) -> Int {
  min(family.description.size(), @separate_size(family.members))
}

fn Planner.read_all(self, proposed: Layout, candidates: [Size]) -> List<Member> {
  from self

  candidates.filter_map(button => @member(button, try proposed.read(@buttons[button].durations)))
}

fn Planner.member(self, button: Size, take reading: Reading) -> Member {
  from self

  Member { button, durations: @buttons[button].durations, reading }
}

fn Planner.separate_size(self, members: [Member]) -> Int {
  members.sum(member => @separate_sizes[member.button])
}
