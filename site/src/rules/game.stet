// A match between two tailors. Only this file can change one, so its claims hold on the whole page.
import ./fits {
  Arm, Fit, Side, SleeveCount, Spot, altered, are_joined, arm_count, every_spot, has_step, is_step,
  may_step, steps, toggled,
}

part proofs/game

pub data Cardigan { sleeve_count: SleeveCount, fits: List<Fit> }
  where fits.all(fit => fit.sleeve < sleeve_count) and has_no_repeats(fits)

fn has_no_repeats(fits: [Fit]) -> Bool {
  every later in 0..fits.size {
    every earlier in 0..later { fits[earlier] != fits[later] }
  }
}

pub type Change = sew | snip
pub data Alteration { side: Side, change: Change, fit: Fit }

pub type Game {
  pub readonly sleeve_count: SleeveCount,
  pub readonly fits: List<Fit>,
  pub readonly yarn: List<Spot> = [],
  pub readonly alterations: List<Alteration> = [],
}
  // No arm or sleeve is visited twice.
  claim every later in 0..@yarn.size {
    every earlier in 0..later { @yarn[earlier] != @yarn[later] }
  }
  // Every step follows a current fit, so no alteration ever cuts the yarn.
  claim every at in 1..@yarn.size { are_joined(@fits, @yarn[at - 1], @yarn[at]) }
  // The yarn goes from arm to sleeve to arm.
  claim every at, spot in @yarn { (spot is :arm(_)) == (at % 2 == 0) }
  // So a match has at most sixteen steps.
  claim @yarn.size <= 2 * arm_count
  // Neither tailor alters twice.
  claim @alterations.all_distinct(alteration => alteration.side)
  claim every fit in @fits { fit.sleeve < @sleeve_count }
  // No fit is listed twice. The drawing relies on that, to tell its lines apart.
  claim @fits.all_distinct(fit => fit)

pub fn Game.new(cardigan: Cardigan) -> Game {
  claim result.sleeve_count == cardigan.sleeve_count and result.fits == cardigan.fits
  claim result.yarn.is_empty() and every side: Side { result.has_alteration(side) }

  Game { sleeve_count: cardigan.sleeve_count, fits: cardigan.fits }
}

// Whose turn it is.
pub fn Game.mover(self) -> Side {
  if @yarn.size % 2 == 0 { :arms } else { :sleeves }
}

pub fn Game.steps(self) -> List<Spot> { steps(@fits, @yarn) }

// Takes the yarn to a spot, which ends the turn. Returns false if the rules don't allow that.
pub fn Game.step(edit self, to: Spot) -> Bool {
  claim result == is_step(old @fits, old @yarn, to)
  claim if result { @yarn == old @yarn + [to] } else { @yarn == old @yarn }
  claim @fits == old @fits and @alterations == old @alterations
  claim @sleeve_count == old @sleeve_count

  if not is_step(@fits, @yarn, to) { return false }
  proof the_eighth_sleeve_leaves_no_arm(self)
  @yarn.push(to)
  true
}

// Whether the yarn has been to this spot and left it again, which puts it out of play.
pub fn Game.has_passed(self, spot: Spot) -> Bool { @yarn.has(spot) and @yarn.last() != spot }

// The cardigan has this fit's sleeve, and the yarn hasn't left either of its ends behind. Only
// such a fit can be altered or pinned.
pub spec fn lies_in_play(sleeve_count: Int, yarn: [Spot], fit: Fit) -> Bool {
  fit.sleeve < sleeve_count and every at in 0..yarn.size - 1 { not fit.touches(yarn[at]) }
}

pub fn Game.is_in_play(self, fit: Fit) -> Bool {
  claim result == lies_in_play(@sleeve_count, @yarn, fit)

  fit.sleeve < @sleeve_count
    and not @has_passed(:arm(fit.arm))
    and not @has_passed(:sleeve(fit.sleeve))
}

// What's left: the fits that the yarn hasn't left behind, which include those at its end. Pinned
// ribbons, Check, crowds and the gold are all about these.
pub spec fn in_play(game: Game) -> [Fit] { game.fits.filter(fit => game.is_in_play(fit)) }

pub fn fits_in_play(game: Game) -> List<Fit> {
  claim result == in_play(game)

  game.fits.filter(fit => game.is_in_play(fit))
}

pub fn Game.has_alteration(self, side: Side) -> Bool {
  @alterations.all(alteration => alteration.side != side)
}

pub fn Game.change_for(self, fit: Fit) -> Change {
  if @fits.has(fit) { :snip } else { :sew }
}

pub fn Game.alteration_of(self, fit: Fit) -> Alteration {
  Alteration { side: @mover(), change: @change_for(fit), fit }
}

// An alteration comes just before its tailor's step, so it has to leave them one.
pub spec fn Game.may_alter(self, fit: Fit) -> Bool {
  @has_alteration(@mover())
    and lies_in_play(@sleeve_count, @yarn, fit)
    and has_step(altered(@fits, fit), @yarn)
}

pub fn Game.can_alter(self, fit: Fit) -> Bool {
  claim result == @may_alter(fit)

  @has_alteration(@mover())
    and @is_in_play(fit)
    and not steps(toggled(@fits, fit), @yarn).is_empty()
}

// Spends the mover's alteration on adding or removing a fit. Returns false if they can't.
pub fn Game.alter(edit self, fit: Fit) -> Bool {
  claim result == (old self).can_alter(fit)
  claim if result { @fits == altered(old @fits, fit) } else { identical(self, old self) }
  claim if result {
    @fits.has(fit) != (old @fits).has(fit) and not @has_alteration(@mover())
  }

  claim every other: Fit { other == fit or @fits.has(other) == (old @fits).has(other) }
  claim @yarn == old @yarn and @sleeve_count == old @sleeve_count

  // It never costs the other tailor their alteration, or its own tailor the match.
  claim @has_alteration(@mover().other()) == (old self).has_alteration(@mover().other())
  claim if result { has_step(@fits, @yarn) }

  if not @can_alter(fit) { return false }
  @alterations.push(@alteration_of(fit))
  @fits = toggled(@fits, fit)
  true
}

// Whether this position is one legal step, or one legal alteration, on from that one.
pub spec fn Game.follows(self, before: Game) -> Bool {
  (mover, other) = (before.mover(), before.mover().other())
  by_step = @fits == before.fits and @alterations == before.alterations and any to: Spot {
    may_step(before.fits, before.yarn, to) and @yarn == before.yarn + [to]
  }

  by_alteration = @yarn == before.yarn and not @has_alteration(mover) and any fit: Fit {
    before.may_alter(fit)
      and @fits == altered(before.fits, fit)
      and @alterations == before.alterations + [before.alteration_of(fit)]
  }

  @sleeve_count == before.sleeve_count
    and @has_alteration(other) == before.has_alteration(other)
    and (by_step or by_alteration)
}

// A tailor without a fit has lost, unless they can still sew one. There's always a sleeve to sew
// it to, but the arms can run out.
pub fn Game.winner(self) -> Side? {
  claim if result is some(side) {
    side != @mover() and every to: Spot { not is_step(@fits, @yarn, to) }
  }

  claim if not @has_alteration(@mover()) and @steps().is_empty() { result == @mover().other() }

  // The match goes on exactly as long as the mover can step or alter.
  claim (result is none) == (has_step(@fits, @yarn) or any fit: Fit { @may_alter(fit) })

  // The eighth sleeve ends it, whoever has an alteration left.
  claim if @yarn.size >= 2 * arm_count { result == :sleeves }

  proof the_eighth_sleeve_leaves_no_arm(self)
  proof until_then_a_fit_can_be_sewn(self)
  can_sew = @has_alteration(@mover()) and @yarn.size < 2 * arm_count
  if can_sew or not @steps().is_empty() { none } else { @mover().other() }
}

// All of the arms, and then all of this cardigan's sleeves.
pub fn Game.spots(self) -> List<Spot> { every_spot[..arm_count + @sleeve_count] }

// Each arm that the yarn has left, with the sleeve that it went to.
pub fn Game.worn(self) -> List<Fit> {
  List.filled_by(@yarn.size / 2, n => 2 * n).filter_map(at => Fit.between(@yarn[at], @yarn[at + 1]))
}
