// Why the ribbon at the yarn's end tells who's ahead.
part of revealing

// The yarn's end is still in play, unlike the spots before it.
spec fn passed(yarn: [Spot]) -> [Spot] {
  claim if yarn.last() is some(end) { result + [end] == yarn } else { result.is_empty() }

  yarn[..max(yarn.size - 1, 0)]
}

// strategy.stet looks ahead, and so speaks of the fits that are free of any yarn, and not of a
// game's. The fits in play are just those that are free of what the yarn has passed.
proof fn what_is_in_play_is_free(game: Game) {
  claim in_play(game) == free(game.fits, passed(game.yarn))
}

proof fn a_losing_end_can_be_left_out(game: Game, end: Spot, elsewhere: [Fit]) {
  require game.yarn.last() == end
  require elsewhere == in_play(game).filter(fit => not fit.touches(end))
  claim can_win(game.fits, game.yarn) or largest_size(elsewhere) == largest_size(in_play(game))

  what_is_in_play_is_free(game)
  strategy.cost_of_a_step(game.fits, passed(game.yarn), end)
  pairing.more_fits_lose_no_pair(free(game.fits, game.yarn), elsewhere)
  pairing.more_fits_lose_no_pair(elsewhere, in_play(game))
}

proof fn a_winning_end_is_always_paired(game: Game, end: Spot, pairs: [Fit]) {
  require game.yarn.last() == end and is_largest(in_play(game), pairs)
  claim if can_win(game.fits, game.yarn) {
    any pair in pairs { pair.touches(end) }
  }

  if every pair in pairs { not pair.touches(end) } {
    strategy.stepping_from_spare_loses(game.fits, passed(game.yarn), end, pairs)
  }
}

// The other pairs are all still there after the step, so it costs no pair.
proof fn the_partner_of_a_winning_end_wins(game: Game, pairs: [Fit], end: Spot, to: Spot) {
  require game.yarn.last() == end and can_win(game.fits, game.yarn)
  require is_largest(in_play(game), pairs)
  require to != end and any pair in pairs { pair.touches(end) and pair.touches(to) }
  claim may_step(game.fits, game.yarn, to) and not can_win(game.fits, game.yarn + [to])

  what_is_in_play_is_free(game)
  at = pairs.find_where(pair => pair.touches(end) and pair.touches(to)) else return
  pairing.dropping_a_pair(in_play(game), pairs, at)
  pairing.none_is_larger(in_play(game), pairs)
  pairing.none_is_larger(free(game.fits, game.yarn + [to]), pairs.without(at))
  strategy.cost_of_a_step(game.fits, passed(game.yarn), end)
  strategy.cost_of_a_step(game.fits, game.yarn, to)
}
