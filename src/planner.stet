// Decides which of a device's buttons share a description, by how many bits each choice takes.

import ./bit_stream { index_width }
import ./bit_writer { Writer }
import ./captures { Button }
import ./description { Description, describe, encode_separate, write_descriptions }
import ./layout { Layout, Reading }
import ./odd_buttons
import ./outliers
import ./proposal
import ./shape { Frame }
import ./timing { Member, are_same_buttons, are_sent_by }
import ./unsent_symbols

// Layouts are compared on this many buttons, so the search needn't grow with the device.
const sample_size = 64

// A button that's in none of the descriptions is to be stored separately.
pub fn plan(buttons: [Button]) -> List<Description> {
  claim every described in result { described.is_of(buttons) }

  separate_sizes = buttons.map(button => encode_separate(button.durations).size())
  planner = Planner { buttons, separate_sizes }
  planner.part(planner.search(List.filled_by(buttons.size, i => Size(i)))).descriptions
}

type Planner { buttons: [Button], separate_sizes: List<Size> }

spec fn Planner.has_all(self, descriptions: [Description]) -> Bool {
  every described in descriptions { described.is_of(@buttons) }
}

spec fn Planner.has_members(self, members: [Member]) -> Bool {
  every member in members {
    @buttons.get(member.button) is some(button) and button.durations == member.durations
  }
}

// Some of the device's buttons, in order, and the descriptions that were chosen for them.
data Plan { buttons: List<Size>, descriptions: List<Description> }

// Odd buttons mislead the search about the others, in ways that splitting a family can't undo. So
// this plans the two groups as if each were a device, if that takes fewer bits.
fn Planner.part(self, take together: Plan) -> Plan {
  proved require @has_all(together.descriptions)
  claim @has_all(result.descriptions)

  (usual, odd) = @best_parting(together) else return together
  once = @join(usual, odd)
  further = @join(@part(usual), @part(odd))

  // More descriptions can help a group, and yet widen the choice for the whole device.
  if @device_size(further) <= @device_size(once) { further } else { once }
}

fn Planner.best_parting(self, together: Plan) -> (Plan, Plan)? {
  claim if result is some((usual, odd)) {
    @has_all(usual.descriptions) and @has_all(odd.descriptions)
  }

  var best: (Plan, Plan)? = none, size_to_beat = @device_size(together)
  for odd in odd_buttons.suggestions(@buttons, together.buttons, together.descriptions) {
    usual = @search(together.buttons.filter(button => not odd.has(button)))
    var odd_plans = [@search(odd.keys().sorted())].list()

    // A few odd buttons may be odd in different ways, and only pay once they're parted too.
    if odd.size < usual.buttons.size { odd_plans.push(@part(odd_plans[0])) }
    for odd_plan in odd_plans {
      size = @device_size(@join(usual, odd_plan))
      if size < size_to_beat { (best, size_to_beat) = ((usual, odd_plan), size) }
    }
  }

  best
}

// Every button pays for a wider choice of descriptions, so in a large device, those that save the
// least may cost more than they save. This leaves them out.
fn Planner.join(self, usual: Plan, odd: Plan) -> Plan {
  proved require @has_all(usual.descriptions) and @has_all(odd.descriptions)
  claim @has_all(result.descriptions)

  var best = Plan {
    buttons: (usual.buttons + odd.buttons).sorted(),
    descriptions: usual.descriptions + odd.descriptions,
  }

  by_saving = best.descriptions.sorted_by(described => -@saving(described))
  for width in 1..=index_width(by_saving.size) {
    fewer = Plan {
      buttons: best.buttons,
      descriptions: copy by_saving[..min((1 << width) - 1, by_saving.size)],
    }

    if @device_size(fewer) < @device_size(best) { best = fewer }
  }

  best
}

// How many fewer bits its buttons take than they would if they were stored separately.
fn Planner.saving(self, described: Description) -> Int {
  described.buttons.sum(button => @separate_sizes[button]) - described.size()
}

// The bits that a device of just these buttons would take, apart from their names.
fn Planner.device_size(self, planned: Plan) -> Int {
  var head = Writer.new()
  choice_width = write_descriptions(edit head, planned.descriptions, planned.buttons.size)
  var size = head.size() + planned.buttons.sum(button => choice_width + @separate_sizes[button])
  for described in planned.descriptions {
    for i, button in described.buttons {
      size += described.records[i].size() - @separate_sizes[button]
    }
  }

  size
}

// A lenient search lets a button have a few stray pulses, and prefers the family that saves the
// most bits. A strict one allows none, and prefers the one that saves the largest share of its
// bits.
type Manner = lenient | strict

// Leniency suits glitches. But it also lets one family take the buttons of a similar one, as RC6's
// do those with the other toggle bit, so if that may have happened this tries strictly too.
fn Planner.search(self, buttons: [Size]) -> Plan {
  claim @has_all(result.descriptions)

  lenient = @gather(buttons, :lenient)
  if not @may_mix_families(lenient.descriptions) { return lenient }
  strict = @gather(buttons, :strict)
  if @device_size(strict) < @device_size(lenient) { strict } else { lenient }
}

// One description with at most one glitch is an ordinary remote, which isn't worth a second search.
fn Planner.may_mix_families(self, descriptions: [Description]) -> Bool {
  [only] = descriptions else return descriptions.size > 1
  only.buttons.size - @read_all(only.layout, only.buttons, :strict).size > 1
}

// Takes the best family, then the best among the buttons that are left, and so on.
fn Planner.gather(self, buttons: [Size], manner: Manner) -> Plan {
  claim @has_all(result.descriptions)

  var descriptions = List<Description>(), waiting = copy buttons
  while not waiting.is_empty() {
    var sample = waiting.split_off(max(waiting.size - sample_size, 0))
    seeds = @seeds(sample)
    if @best_family(seeds, sample, manner) is some(found) {
      var family = found
      remove_members(edit sample, family.members)

      // A layout that suits just one of the sample isn't worth trying on a whole large device.
      if family.members.size > 1 { sample = replace(edit waiting, []) + sample }
      latecomers = @read_all(family.description.layout, sample, manner)
      if not latecomers.is_empty() {
        remove_members(edit sample, latecomers)
        family = family_of(family.description.layout, family.members + latecomers)
      }

      descriptions.append(@divide(family))
    } else {
      sample.retain(button => not seeds.has(button))
    }

    waiting.append(sample)
  }

  Plan { buttons, descriptions }
}

// The buttons that share one description.
type Family { members: List<Member>, description: Description }
  claim are_sent_by(@members, @description.layout) and @description.buttons.size == @members.size
  claim every i, member in @members {
    @description.buttons[i] == member.button and @description.recordings[i].gives(member.durations)
  }

fn family_of(rough: Layout, take members: List<Member>) -> Family {
  from members
  proved require are_sent_by(members, rough)
  claim are_same_buttons(result.members, old members)

  trimmed = unsent_symbols.remove(rough, edit members)
  description = describe(trimmed, members)
  Family { members, description }
}

fn remove_members(edit buttons: List<Size>, members: [Member]) {
  taken = Set.of(members.map(member => member.button))
  buttons.retain(button => not taken.has(button))
}

// The longest button shows how the remote repeats, and the others guard against its being odd.
fn Planner.seeds(self, sample: [Size]) -> List<Size> {
  by_length = sample.sorted_by(button => @buttons[button].durations.size)
  var seeds = List<Size>()
  for rank in [by_length.size - 1, by_length.size / 2, 0] { seeds.push_unique(by_length[rank]) }
  seeds
}

// Two layouts that agree on all this give the same description, or very nearly.
data Attempt {
  is_biphase: Bool,
  symbol_counts: (Size, Size),
  frames: List<Frame>,
  buttons: List<Size>,
}

// Returns none if no family saves any bits.
fn Planner.best_family(self, seeds: [Size], sample: [Size], manner: Manner) -> Family? {
  from self
  claim if result is some(family) { @has_members(family.members) }

  var best: Family? = none, best_merit = 0.0, attempts = List<Attempt>()
  for seed in seeds {
    durations = @buttons[seed].durations
    relatives = sample
      .map(button => @buttons[button].durations[..])
      .filter(other => other.size == durations.size)

    for proposed in proposal.layouts(durations, relatives) {
      members = @read_all(proposed, sample, manner)
      attempt = Attempt {
        is_biphase: proposed.is_biphase,
        symbol_counts: (proposed.on_count, proposed.off_count),
        frames: proposed.frames,
        buttons: members.map(member => member.button),
      }

      if members.is_empty() or attempts.has(attempt) { continue }
      attempts.push(attempt)
      family = family_of(proposed, members)
      merit = @merit(family, manner)
      if merit > best_merit { (best, best_merit) = (family, merit) }
    }
  }

  best
}

fn Planner.merit(self, family: Family, manner: Manner) -> F64 {
  saving = F64(@saving(family.description))
  match manner {
    :lenient => saving
    :strict => saving / F64(@separate_size(family.members))
  }
}

// Splits outliers off for as long as that saves bits, and drops any part that saves none itself.
fn Planner.divide(self, take whole: Family) -> List<Description> {
  proved require @has_members(whole.members)
  claim @has_all(result)

  var descriptions = List<Description>(), parts: List<Family> = [whole]
  while parts.pop() is some(family) {
    if @best_split(family) is some((staying, leaving)) {
      parts.push(leaving)
      parts.push(staying)
    } else if family.description.size() < @separate_size(family.members) {
      descriptions.push(family.description)
    }
  }

  descriptions
}

fn Planner.best_split(self, family: Family) -> (Family, Family)? {
  from self
  proved require @has_members(family.members)
  claim if result is some((staying, leaving)) {
    @has_members(staying.members) and @has_members(leaving.members)
  }

  // Each button would need about one more bit, to say which part it's in.
  var best: (Family, Family)? = none, size_to_beat = @size_of(family) - family.members.size
  for leaves in outliers.suggestions(family.description, family.members) {
    var staying = List<Member>(), leaving = List<Member>()
    for i, member in family.members {
      edit part = if leaves[i] { leaving } else { staying }
      part.push(@member(member.button, member.reading))
    }

    rough = family.description.layout
    parts = (family_of(rough, staying), family_of(rough, leaving))
    size = @size_of(parts.0) + @size_of(parts.1)
    if size < size_to_beat { (best, size_to_beat) = (parts, size) }
  }

  best
}

// The bits that these buttons would take, described or separate, whichever is fewer.
fn Planner.size_of(self, family: Family) -> Int {
  min(family.description.size(), @separate_size(family.members))
}

fn Planner.read_all(self, proposed: Layout, candidates: [Size], manner: Manner) -> List<Member> {
  from self
  claim @has_members(result)
  claim if proposed.is_sound() { are_sent_by(result, proposed) }

  candidates.filter_map(button => {
    member = @member(button, try proposed.read(@buttons[button].durations))
    if manner is :strict and outliers.has_stray_pulse(proposed, member) { none } else { member }
  })
}

fn Planner.member(self, button: Size, take reading: Reading) -> Member {
  from self

  Member { button, durations: @buttons[button].durations, reading }
}

fn Planner.separate_size(self, members: [Member]) -> Int {
  members.sum(member => @separate_sizes[member.button])
}
