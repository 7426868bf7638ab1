part of layout

spec fn Scan.shape(self) -> Shape { @layout.shape() }

spec fn Scan.place(self) -> Place? { @shape().walk(@code, @durations.size, @slots) }

spec fn Scan.continues(self, earlier: Scan) -> Bool {
  @shape() == earlier.shape() and @durations == earlier.durations
}

// Whether the next frame can begin, or else the whole button has been read.
spec fn Scan.is_after_frame(self, next_frame: Int, played: Int) -> Bool {
  if @slots.size == @durations.size { return @shape().sends(@code, played, @slots) }
  @slots.size < @durations.size
    and @slots.size % 2 == 0
    and @place() == Place { frame: next_frame, played }
}

// Whether the symbol that comes next in a frame can be read.
spec fn Scan.is_at_symbol(self, place: Place) -> Bool {
  frame = @shape().frames.get(place.frame) else return false
  @shape().is_sound()
    and place.opened == frame.opening_count
    and 0 <= place.symbols < frame.symbol_count
    and not place.is_between_shorts
    and @bit_at == @shape().symbol_bit(place.frame, place.symbols)
}

spec fn Scan.is_at_frame(self, place: Place, frame: Frame, first_slot: Int) -> Bool {
  @shape().is_sound()
    and place == Place { frame: place.frame, played: place.played }
    and @shape().frames.get(place.frame) == frame
    and first_slot == @shape().first_slot(place.frame)
    and @bit_at == @shape().first_bit(place.frame)
    and @slots.size % 2 == 0
}

spec fn Scan.has_added(self, earlier: Scan, slot: Int) -> Bool {
  @slots.size == earlier.slots.size + 1
    and @slots[..earlier.slots.size] == earlier.slots
    and @slots[earlier.slots.size] == slot
}
