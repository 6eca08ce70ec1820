// Tries every move in turn and keeps those that help, until none does.

part search_proofs

import ./aim { Aim }
import ./moves { Move, slots_of }
import ./outcome { Outcome }
import ./progress { Progress, is_trail_of, trail_of }
import ./round { Round }
import ./rules { are_slots_in }

// The most stops that one move may reverse or relocate.
pub type RunLength = Int where it >= 1

// True if `order` is `given`, or a better order of the same stops with the pinned ones in place.
// Every step of the search keeps this true.
pub spec fn is_same_or_better(round: Round, given: [Size], order: [Size], door_limit: Int) -> Bool {
  is_permutation(order, given)
    and round.fits(order)
    and rules.keeps_pins(round, given, order)
    and (order == given or rules.is_better(round, order, given, door_limit))
}

// `order` is the best that has been found so far.
pub type Search {
  round: read Round,
  // The total lateness at the doors that catching the train is worth.
  door_limit: i128,
  slots: List<Size>,
  pub readonly order: List<Size>,
  trail: List<Progress>,
  outcome: Outcome,
}
  claim @round.fits(@order),
    @slots == rules.slots_of(@round, @order),
    are_slots_in(@slots, @order.size)
  claim every at, household in @order {
    @slots.has(at) == not @round.households[household].is_pinned
  }
  claim is_trail_of(@trail, @round, @order), @outcome.is_true_of(@round, @order)
  claim every method { @continues(old self) }

// Returns an order that no move improves, where the train is worth the given order's total
// lateness at the doors. It catches any train that one move from `given` would, within that total.
pub fn improved(round: Round, given: [Size], longest_run: RunLength) -> List<Size> {
  proved require round.fits(given)

  spec door_limit = rules.door_lateness(round, given)
  claim is_same_or_better(round, given, result, door_limit)
  claim rules.is_settled(round, result, longest_run, door_limit)
  claim if rules.one_move_saves_train(round, given, longest_run) {
    rules.catches_train(round, result)
  }

  spec by_doors = doors_first(round, given, longest_run).order
  claim result == by_doors or rules.catches_missed_train(round, result, by_doors)

  // Carriers learn their rounds by heart, and trading for the train any sooner would change orders
  // that catch it anyway. So the search begins with the doors first.
  var search = doors_first(round, given, longest_run)
  proof search.explain_settled(longest_run)
  if search.catches_train() { return search.order }

  search.settle(longest_run, :train_first)
  proof search.explain_settled(longest_run)
  if search.catches_train() { return search.order }

  // Improving may have led away from a train that was one move off.
  var retry = caught_by_one_move(round, given, longest_run) else return search.order
  retry.settle(longest_run, :train_first)
  retry.order
}

// The relief may spend more at the doors than the order that he's handed does. So this returns what
// `improved` does, unless one move from that would save the train within `door_limit`. Then it
// makes that move, and goes on improving.
pub fn improved_for_relief(
  round: Round,
  given: [Size],
  longest_run: RunLength,
  door_limit: i128,
) -> List<Size> {
  proved require round.fits(given), door_limit >= rules.door_lateness(round, given)
  claim is_same_or_better(round, given, result, door_limit)
  claim rules.is_settled(round, result, longest_run, door_limit)

  spec usual = improved(round, given, longest_run)
  claim result == usual or rules.catches_missed_train(round, result, usual)

  order = improved(round, given, longest_run)
  if Outcome.of(round, order).train_lateness == 0 { return order }

  var search = Search { ..Search.new(round, order), door_limit }

  // No move helps with the doors first, so the first that's made has to save the train.
  prove search.is_settled(longest_run, :doors_first)
  search.settle(longest_run, :train_first)
  proof search.explain_settled(longest_run)
  search.order
}

// Improves `given` for as long as a move helps without giving up anything at the doors.
pub fn doors_first(round: Round, given: [Size], longest_run: RunLength) -> Search {
  proved require round.fits(given)
  claim result.began_with(round, given), result.is_settled(longest_run, :doors_first)
  claim result.order == given or rules.is_better_doors_first(round, result.order, given)

  var search = Search.new(round, given)
  search.settle(longest_run, :doors_first)
  search
}

// Makes the first move from `given` that saves the train. Returns none if no move would.
pub fn caught_by_one_move(round: Round, given: [Size], longest_run: RunLength) -> Search? {
  proved require round.fits(given)
  claim (result is not none) == rules.one_move_saves_train(round, given, longest_run)
  claim if result is some(caught) {
    caught.began_with(round, given) and rules.catches_train(round, caught.order)
  }

  var search = Search.new(round, given)
  if search.catches_train() { return none }

  proof search.explain_settled(longest_run)
  search.sweep(longest_run, :train_only)
  if search.catches_train() { search } else { none }
}

// The train is worth the given order's total lateness at the doors.
fn Search.new(round: Round, given: [Size]) -> Search {
  proved require round.fits(given)
  claim result.began_with(round, given), result.order == given

  slots = slots_of(round, given)
  trail = trail_of(round, given)
  outcome = Outcome.after(round, trail[given.size])
  Search { round, door_limit: outcome.door_lateness, slots, order: given, trail, outcome }
}

fn Search.catches_train(self) -> Bool { @outcome.train_lateness == 0 }

// Sweeps until no move helps. This and the functions under it are inline so that each aim gets its
// own copy of the loops, with no test of the aim left inside them.
inline fn Search.settle(edit self, longest_run: RunLength, aim: Aim) {
  claim @is_settled(longest_run, aim), @changed_only_for(aim, old self, longest_run)

  loop {
    invariant @continues(old self), @changed_only_for(aim, old self, longest_run)
    decreases (
      @outcome.train_lateness,
      @outcome.door_lateness,
      @outcome.station_arrival,
      @outcome.riding,
    )

    before = @outcome
    @sweep(longest_run, aim)
    if not aim.accepts(@outcome, before, @door_limit) { return }
  }
}

// Tries each move once.
inline fn Search.sweep(edit self, longest_run: RunLength, aim: Aim) {
  claim @has_gained_on(old self, aim) or (old self).is_settled(longest_run, aim)
  claim @changed_only_for(aim, old self, longest_run)

  for from in 0..@slots.size {
    for size in 1..min(longest_run, @slots.size - from) + 1 {
      for to in 0..@slots.size - size + 1 {
        invariant @continues(old self), @changed_only_for(aim, old self, longest_run)
        invariant @has_gained_on(old self, aim)
          or (old self).none_helps_before((from, size, to), longest_run, aim)

        if aim is :train_only and @catches_train() { return }
        @make_if_it_helps(Move { from, size, to, is_reversed: false }, aim)
        @make_if_it_helps(Move { from, size, to, is_reversed: true }, aim)
        proof rule_out(old self, from, size, to, longest_run, aim)
      }
    }
  }
}

inline fn Search.make_if_it_helps(edit self, move: Move, aim: Aim) {
  proved require move.meaning().fits(@slots.size)
  claim @order
    == if (old self).is_helped_by(move.meaning(), aim) {
      move.meaning().applied(old @order, @slots)
    } else {
      old @order
    }

  if not @would_help(move, aim) { return }

  move.apply(edit @order, @slots)
  proof rules.same_slots(@round, old @order, @order)
  @trail = trail_of(@round, @order)
  @outcome = Outcome.after(@round, @trail[@order.size])
}

// Rides the round that a move would make, without making it. It starts at the first stop that
// changes, and gives up as soon as the move is sure not to help.
inline fn Search.would_help(self, move: Move, aim: Aim) -> Bool {
  proved require move.meaning().fits(@slots.size)
  claim result == @is_helped_by(move.meaning(), aim)

  spec moved = move.meaning().applied(@order, @slots)
  proof move.meaning().describe(@order, @slots)
  prove every at in 0..@slots[move.first()] { moved[at] == @order[at] }
  prove every at in @slots[move.end() - 1] + 1..@order.size { moved[at] == @order[at] }
  proof rules.same_start(@round, moved, @order, @slots[move.first()])

  most_lateness = aim.most_lateness(@outcome, @door_limit)
  var slot = move.first(), progress = @trail[@slots[slot]]
  for at in @slots[move.first()]..@order.size {
    invariant progress.legs == at,
      progress.place <= @round.start(),
      move.first() <= slot <= move.end()
    invariant progress.follows(@round, moved)
    invariant if slot < move.end() { at <= @slots[slot] }
    invariant every done in 0..slot { @slots[done] < at }

    var household = @order[at]
    if slot == move.end() {
      if aim.cannot_catch_up(progress, @trail[at]) {
        proof rules.same_finish(@round, moved, @order, at)
        return false
      }
    } else if @slots[slot] == at {
      household = @order[@slots[move.source(slot)]]
      slot += 1
    }

    prove household == moved[at]
    proof rules.lateness_only_grows(@round, moved, at + 1)
    progress = progress.collect(@round, household)
    if progress.lateness > most_lateness { return false }
    if aim is :train_only and progress.time > @round.train_time {
      proof rules.time_only_grows(@round, moved, at + 1)
      return false
    }
  }

  outcome = Outcome.after(@round, progress)
  prove outcome.is_true_of(@round, moved)
  aim.accepts(outcome, @outcome, @door_limit)
}
