part of player

proof fn separate_plays(codes: Reader, order: Order, durations: [u32]) {
  require codes.rest() == durations_bits(durations, order)
  decreases durations.size
  claim Player.separate(codes, order).plays(durations)

  if durations.size > 0 {
    flat_map_join(durations[..1], durations[1..], duration => spelling.number_bits(duration, order))
    prove codes.rest()
      == spelling.number_bits(durations[0], order) + durations_bits(durations[1..], order)
    if Player.separate(codes, order).split_first() is some((_, :separate(rest, _))) {
      separate_plays(rest, order, durations[1..])
    }
  }
}
