part of description

pub proof fn record_describes(described: Description, device: [Button], index: Int) {
  require described.is_of(device), 0 <= index < described.buttons.size
  claim recording.describes(
    described.bits.written(),
    described.records[index].written(),
    device[described.buttons[index]].durations,
  )
}
