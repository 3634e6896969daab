// What Check makes of a player's ribbons.
import ./chains { is_shortest_chain, shortest_chain }
import ./crowds { Crowd, crowd_of, is_crowd_of }
import ./fits { Fit }
import ./game { Game, fits_in_play, in_play }
import ./pairing { is_largest }
import ./pins { may_pin }

// Either how to pair more, or why no more can be paired.
pub type Verdict = chain(List<Fit>) | largest(Crowd)

pub fn check(game: Game, pinned: [Fit]) -> Verdict {
  proved require may_pin(game, pinned)
  claim (result is :largest(_)) == is_largest(in_play(game), pinned)
  claim match result {
    :chain(links) => is_shortest_chain(in_play(game), pinned, links)
    :largest(crowd) => is_crowd_of(game, crowd)
  }

  links = shortest_chain(fits_in_play(game), pinned) else return :largest(crowd_of(game))
  :chain(links)
}
