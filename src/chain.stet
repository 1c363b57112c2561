// The exact long-run behavior of a Markov chain whose states are numbered from 0.
import big { Integer, Nat }
import graph { Graph }
import ./linear { Equation, Term }

part proofs/chain

// A move's chance is its weight over the total weight of the moves from the same state.
pub data Move { from: Size, to: Size, weight: Nat } where not weight.is_zero()

// A stretch of time that has the long run's proportions exactly. The chain spends `periods[s]` of
// it in state `s`, and makes each move from there `repeats[s]` times the move's weight.
pub data LongRun { periods: List<Nat>, repeats: List<Nat> }

pub spec fn Move.times(self, repeats: [Nat]) -> Int {
  if @from < repeats.size { repeats[@from].value() * @weight.value() } else { 0 }
}

pub spec fn weight_from(state: Int, moves: [Move]) -> Int {
  moves.sum(move => if move.from == state { move.weight.value() } else { 0 })
}

pub spec fn times_left(state: Int, moves: [Move], repeats: [Nat]) -> Int {
  moves.sum(move => if move.from == state { move.times(repeats) } else { 0 })
}

pub spec fn times_entered(state: Int, moves: [Move], repeats: [Nat]) -> Int {
  moves.sum(move => if move.to == state { move.times(repeats) } else { 0 })
}

// Each period in a state begins with a move into it, and ends with a move out of it.
pub spec fn LongRun.balances(self, moves: [Move]) -> Bool {
  every state in 0..@periods.size {
    @periods[state].value() == times_left(state, moves, @repeats)
      and @periods[state].value() == times_entered(state, moves, @repeats)
  }
}

// The chain has to settle in one group of states, whatever happens on the way there.
pub fn long_run(state_count: Size, moves: [Move]) -> LongRun {
  claim result.periods.size == state_count and result.balances(moves)
  claim result.repeats.size == state_count

  repeats = solve_repeats(state_count, moves, lasting_states(state_count, moves))
  balanced(moves, repeats) else panic("the solution balances every state")
}

// Returns none unless each state is entered exactly as often as it's left.
fn balanced(moves: [Move], repeats: [Nat]) -> LongRun? {
  claim if result is some(run) { run.periods.size == repeats.size and run.balances(moves) }
  claim if result is some(run) { run.repeats == repeats }

  var left = List.filled(repeats.size, Nat.zero()), entered = List.filled(repeats.size, Nat.zero())
  for at, move in moves {
    invariant every state in 0..left.size {
      left[state].value() == times_left(state, moves[..at], repeats)
    }

    invariant every state in 0..entered.size {
      entered[state].value() == times_entered(state, moves[..at], repeats)
    }

    times = repeats[move.from].mul(move.weight)
    left[move.from] = left[move.from].add(times)
    entered[move.to] = entered[move.to].add(times)
  }

  if left == entered { LongRun { periods: left, repeats } } else { none }
}

// Returns the states that the chain keeps coming back to, in order.
fn lasting_states(state_count: Size, moves: [Move]) -> List<Size> {
  links = Graph.from_edges(state_count, moves.map(move => (Int(move.from), Int(move.to))))
    else panic("every move is between two of the states")

  // No move leads out of group 0, since a group only reaches those with lower numbers.
  is_lasting = links.strongly_connected_components().labels.map(group => group == 0)
  if links.ancestors(is_lasting).has(false) { panic("the chain has only one long run") }
  List.filled_by(state_count, state => Size(state)).filter(state => is_lasting[state])
}

// Balance only fixes the ratios between the repeats. So the first lasting state is given a value of
// one, and each of the others gets an unknown and an equation.
fn solve_repeats(state_count: Size, moves: [Move], lasting: [Size]) -> List<Nat> {
  claim result.size == state_count

  anchor = lasting[0]
  var unknowns = Map<Size, Size>()
  for state in reverse lasting[1..] { unknowns[state] = unknowns.size }

  solution = linear.solve(balance_equations(moves, anchor, unknowns))
  var repeats = List.filled(state_count, Nat.zero())
  repeats[anchor] = solution.denominator.magnitude
  for state, unknown in unknowns { repeats[state] = solution.numerators[unknown].magnitude }
  repeats
}

// What leaves a state, less what enters it from the other unknowns, is what enters from the anchor.
fn balance_equations(moves: [Move], anchor: Size, unknowns: Map<Size, Size>) -> List<Equation> {
  var equations = List.filled(unknowns.size, Equation { terms: [], total: Integer.from_int(0) })
  for move in moves {
    weight = move.weight.to_integer()
    target = unknowns.get(move.to)
    if unknowns.get(move.from) is some(unknown) {
      equations[unknown].terms.push(Term { unknown, coefficient: weight })
      if target is some(at) {
        equations[at].terms.push(Term { unknown, coefficient: weight.neg() })
      }
    } else if move.from == anchor and target is some(at) {
      equations[at].total = equations[at].total.add(weight)
    }
  }

  equations
}
