// Fits terms by alternating least squares: each curve in turn becomes the best that it can be,
// given all the others. The error is in logarithms, so the least squares are weighed again as the
// fit moves.

import math
import random
import ./brightness { Brightness }
import ./cell { Cell }
import ./highlights { Bracket, SpreadKnot, brackets_of }
import ./log_scale
import ./measurements { NoiseFloor, Point, is_gray, variation_of }
import ./moments { Moments, add_scaled, pair_product }
import ./seed { Shape }
import ./solver { Penalty, Quadratic }
import ./term {
  Grid, Term, empty_grid, gloss_knots, spread_knots, color_knots, balance_knots, color_start,
  balance_start, term_size,
}

// Light costs that keep a term tame where the measurements leave it free.
data Costs {
  // For a jump between neighboring knots.
  jump: F64,

  // A further cost for jumps, which a term pays in full if it's as bright as the table in any
  // color. It matters in a table that hardly varies, where it keeps the curves from chasing noise.
  stiffness: F64,

  // For the brightness of a term's peaks. Without it, peaks in two curves that no measurement sees
  // together can multiply into a glint that's hundreds of times too bright.
  brightness: F64,
}

// These are shares of the squared error.
const jump_cost = 0.001
const brightness_cost = 0.2

// A sweep refits every term once. With many terms, each new one disturbs the others less.
fn sweeps_for(term_count: Size) -> Int { (320 / term_count).clamp(4, 30) }

// Weighing the points again takes longer than a sweep, and far longer in a large table.
fn sweeps_per_weighing(cells: [Cell]) -> Int {
  point_count = cells.sum(cell => F64(cell.point_count()))
  (2.0 + point_count / 100_000.0).to_int_clamped(2, 15)
}

// If the moments had the squared error wrong by this share, they're only trusted for one more
// sweep.
const max_drift = 0.1

const seed_refits = 4
const rounding_sweeps = 2

// A term with values x. `product` is Ax, and `rounded` is current only after a :round step.
data Member { term: Term, product: Grid, rounded: [u8; term_size] = [0; term_size] }

pub type Fit {
  members: List<Member>,
  residual: Grid,  // b - Ax for the sum of the members, so it's positive where they fall short.
  brightness: Brightness,
  brackets: List<(SpreadKnot, Bracket)>,
  variation: F64,  // The squared error of the matte color that's closest to every point.
  is_gray: Bool,
}

// What to do with a curve's best knots. Rounding them at once lets each later curve make up for it.
type Step = overshoot | round

pub fn Fit.new(points: [Point], cells: [Cell], noise_floor: NoiseFloor) -> Fit {
  Fit {
    members: [],
    residual: empty_grid(),
    brightness: Brightness.of(cells, noise_floor),
    brackets: brackets_of(points),
    variation: variation_of(points, noise_floor),
    is_gray: is_gray(points),
  }
}

pub fn Fit.term_count(self) -> Size { @members.size }

// Adds a term, refits all of them, and returns them rounded, end to end.
pub fn Fit.grow(
  edit self,
  cells: [Cell],
  noise_floor: NoiseFloor,
  edit rng: random.Rng,
) -> List<u8> {
  claim @term_count() == (old self).term_count() + 1
  claim result.size == @term_count() * term_size

  var moments = @weigh(cells, noise_floor)
  costs = @costs(moments)
  shape: Shape = if @members.is_empty() { :level } else { :bumps }
  @members.push(Member { term: Term.filled(0.0), product: empty_grid() })
  @start(@members.size - 1, shape, moments, costs, edit rng)
  var sweeps_on_trust = 1
  for sweeps_left in reverse 0..sweeps_for(@members.size) {
    // A term that has gone black starts again.
    for index in 0..@members.size {
      if @members[index].term.peak() == 0.0 { @start(index, :bumps, moments, costs, edit rng) }
    }

    @sweep(moments, :overshoot)
    sweeps_on_trust -= 1
    if sweeps_on_trust > 0 and sweeps_left > 0 { continue }
    expected = @squared_error(moments)
    moments = @weigh(cells, noise_floor)
    actual = @squared_error(moments)
    has_drifted = (actual - expected).abs() > max_drift * actual
    sweeps_on_trust = if has_drifted { 1 } else { sweeps_per_weighing(cells) }
  }

  for _ in 0..rounding_sweeps { @sweep(moments, :round) }
  var terms = List<u8>()
  for member in @members { terms.extend(member.rounded) }
  terms
}

// Gives a member a new term. That has to stay faint until it has learned to avoid the dark points,
// which weigh the most. So it pays only the stiffness for its jumps yet, or they would flatten it
// before it could.
fn Fit.start(
  edit self,
  index: Size,
  shape: Shape,
  moments: Moments,
  costs: Costs,
  edit rng: random.Rng,
) {
  require index < @members.size

  edit member = @members[index]
  member.term = seed.draw(shape, @brightness, is_gray: @is_gray, edit rng)
  for _ in 0..seed_refits {
    member.refit(moments, @brightness, edit @residual, Costs { ..costs, jump: 0.0 }, :overshoot)
  }
}

// Returns the moments for the members as they are now. Their products and the residual then go with
// those moments.
fn Fit.weigh(edit self, cells: [Cell], noise_floor: NoiseFloor) -> Moments {
  values = @values()
  var moments = Moments.of(cells, values, noise_floor)
  if values is some(fitted) {
    for (knot, bracket) in @brackets { moments.add_bracket(knot, bracket, fitted, noise_floor) }
  }

  @residual = moments.target
  for edit member in @members {
    moments.multiply(member.term, edit member.product)
    for at, row in member.product { add_scaled(edit @residual[at], row, -1.0) }
  }

  moments
}

// The sum of the members at each knot, if there are any.
simd fn Fit.values(self) -> Grid? {
  if @members.is_empty() { return none }
  var values: Grid = empty_grid()
  for member in @members {
    for at, edit row in values {
      shape = member.term.gloss[at / balance_knots] * member.term.balance[at % balance_knots]
      add_scaled(edit row, member.term.color, shape)
    }
  }

  values
}

fn Fit.sweep(edit self, moments: Moments, step: Step) {
  costs = @costs(moments)
  for edit member in @members {
    member.refit(moments, @brightness, edit @residual, costs, step)
  }
}

// The costs follow the squared error, so that they fade as the fit improves. They stay above 0, to
// decide the free knots even in an exact fit. Past a few terms their total stops growing, or it
// would outweigh what another term can gain. So would the jumps in a table that fits badly, where
// most of the error is out of any one term's reach. Logarithms can make the error far larger than
// the signal, so neither cost follows it beyond that.
fn Fit.costs(self, moments: Moments) -> Costs {
  error = max(min(@squared_error(moments), moments.signal), 1e-6 * moments.signal)
  share = 3.0 / F64(max(@members.size, 3))
  Costs {
    jump: jump_cost * share * min(error, 0.03 * moments.signal),
    brightness: brightness_cost * share * error,

    // If the curves explain none of the variation, a jump costs as much as a miss of one value.
    stiffness: min(error / @variation, 1.0) * moments.signal / moments.value_count,
  }
}

fn Fit.squared_error(self, moments: Moments) -> F64 {
  explained = @members.sum(member => dot(member.term, moments.target) + dot(member.term, @residual))
  moments.constant - explained
}

fn dot(term: Term, grid: Grid) -> F64 { math.dot(term.color, along_color(term, grid)) }

// Sums a grid's color curves, each weighted by the term's other two curves.
simd fn along_color(term: Term, grid: Grid) -> [F64; color_knots] {
  var sum = [0.0; color_knots]
  for i in 0..gloss_knots {
    for k in 0..balance_knots {
      add_scaled(edit sum, grid[i * balance_knots + k], term.gloss[i] * term.balance[k])
    }
  }

  sum
}

// Takes the member out of the residual, improves each of its curves, and puts it back. A peak in
// one curve costs as much as the other two would brighten it.
simd fn Member.refit(
  edit self,
  moments: Moments,
  brightness: Brightness,
  edit residual: Grid,
  costs: Costs,
  step: Step,
) {
  for at, row in @product { add_scaled(edit residual[at], row, 1.0) }
  edit term = @term
  term.even_out()
  jump = costs.jump + costs.stiffness * min(brightness.share_of(term), 1.0).powi(2)
  weights = brightness.weights

  // The gloss and the balance are both fitted to the color as it is now.
  links = moments.given_color(term.color)
  pulls = residual.map(row => math.dot(row, term.color))
  color_cost = costs.brightness * squares(term.color, weights.color)

  gloss = given_curve<gloss_knots>(
    term.balance,
    (p, r) => links[p][r],
    (i, k) => pulls[i * balance_knots + k],
  )
  var peak = color_cost * squares(term.balance, weights.balance)
  gloss_penalty = Penalty { run: gloss_knots, jump, peak, weights: weights.gloss }
  improve(edit term.gloss, gloss, gloss_penalty, step, edit @rounded[..color_start])
  gloss_squares = squares(term.gloss, weights.gloss)

  balance = given_curve<balance_knots>(
    term.gloss,
    (r, p) => links[p][r],
    (k, i) => pulls[i * balance_knots + k],
  )
  peak = color_cost * gloss_squares
  balance_penalty = Penalty { run: balance_knots, jump, peak, weights: weights.balance }
  improve(edit term.balance, balance, balance_penalty, step, edit @rounded[balance_start..])

  color = Quadratic { matrix: moments.given_shape(term), target: along_color(term, residual) }
  peak = costs.brightness * gloss_squares * squares(term.balance, weights.balance)
  color_penalty = Penalty { run: spread_knots, jump, peak, weights: weights.color }
  improve(edit term.color, color, color_penalty, step, edit @rounded[color_start..balance_start])

  moments.multiply(term, edit @product)
  for at, row in @product { add_scaled(edit residual[at], row, -1.0) }
}

fn squares(curve: [F64], weights: [F64]) -> F64 {
  math.sum_of_pairs(curve, weights, (knot, weight) => weight * knot * knot)
}

// The error as a function of the gloss or the balance curve, given the other. Each closure takes
// an index along the free curve, and then one along the other: of pairs for `link`, and of knots
// for `pull`.
inline fn given_curve<n>(
  other: [F64],
  link: fn(Int, Int) -> F64,
  pull: fn(Int, Int) -> F64,
) -> Quadratic<n> {
  var problem = Quadratic<n>.zero()
  for pair in 0..2 * other.size - 1 {
    share = pair_product(other, pair)
    for i in 0..n { problem.matrix.diagonal[i] += share * link(2 * i, pair) }
    for i in 0..n - 1 { problem.matrix.beside[i] += share * link(2 * i + 1, pair) }
  }

  for k, knot in other {
    for i in 0..n { problem.target[i] += knot * pull(i, k) }
  }

  problem
}

fn improve<n>(
  edit curve: [F64; n],
  problem: Quadratic<n>,
  penalty: Penalty<n>,
  step: Step,
  edit rounded: [u8],
) {
  require rounded.size == log_scale.header_size + n

  penalized = problem.with_penalty(curve, penalty)
  best = penalized.minimize()
  match step {
    // Similar terms hand work to each other slowly, and going past the best knots speeds that up.
    :overshoot => for i, knot in best {
      curve[i] = (knot + 0.6 * (knot - curve[i])).clamp(0.7 * knot, 1.4 * knot)
    }
    :round => {
      log_scale.round(best, penalized.matrix.diagonal, edit rounded)
      for i in 0..n { curve[i] = log_scale.knot_of(rounded, i) }
    }
  }
}
