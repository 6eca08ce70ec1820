// Tries every move in turn and keeps those that help, until none does.

import ./moves { Move, slots_of }
import ./outcome { Outcome }
import ./progress { Progress, is_trail_of, trail_of }
import ./round { Round }
import ./rules { are_slots_in, helps }
import ./train

// The most stops that one move may reverse or relocate.
pub type RunLength = Int where it >= 1

// True if `order` is `given`, or a better order of the same stops with the pinned ones in place.
// Every step of the search keeps this true.
pub spec fn is_same_or_better(round: Round, given: [Size], order: [Size], door_limit: Int) -> Bool {
  is_permutation(order, given)
    and round.fits(order)
    and rules.keeps_pins(round, given, order)
    and (order == given or rules.is_better(round, order, given, door_limit))
}

// An order that's settled with the doors first is changed only if that catches the train.
spec fn changes_only_for_train(
  round: Round,
  given: [Size],
  order: [Size],
  longest_run: Int,
) -> Bool {
  not rules.is_settled(round, given, longest_run, door_limit: 0)
    or order == given
    or rules.catches_missed_train(round, order, given)
}

// `order` is the best that has been found so far.
type Search {
  round: read Round,
  // The total lateness at the doors that catching the train is worth.
  door_limit: i128,
  slots: List<Size>,
  order: List<Size>,
  trail: List<Progress>,
  outcome: Outcome,
  // Every move is checked against this, so it's worked out just once for each order.
  most_lateness: i128,
}
  claim @round.fits(@order), are_slots_in(@slots, @order.size)
  claim every at, household in @order {
    @slots.has(at) == not @round.households[household].is_pinned
  }
  claim is_trail_of(@trail, @round, @order), @outcome.is_true_of(@round, @order)
  claim @most_lateness == @outcome.most_lateness_to_beat(@door_limit)
  claim every method { @continues(old self) }

// Returns an order that no move improves, where the train is worth the given order's total
// lateness at the doors. It catches any train that one move from `given` would, within that total.
pub fn improved(round: Round, given: [Size], longest_run: RunLength) -> List<Size> {
  proved require round.fits(given)

  spec door_limit = rules.door_lateness(round, given)
  claim is_same_or_better(round, given, result, door_limit)
  claim rules.is_settled(round, result, longest_run, door_limit)
  claim if rules.one_move_saves_train(round, given, longest_run) {
    rules.catches_train(round, result)
  }

  spec doors_first = descend(round, given, longest_run, door_limit: 0).0
  claim result == doors_first or rules.catches_missed_train(round, result, doors_first)

  // Carriers learn their rounds by heart, and trading for the train any sooner would change orders
  // that catch it anyway. So the first descent gives up nothing at the doors.
  (order, outcome) = descend(round, given, longest_run, door_limit: 0)
  if outcome.train_lateness == 0 { return order }

  given_lateness = trail_of(round, given)[given.size].lateness
  (traded, traded_outcome) = descend(round, order, longest_run, door_limit: given_lateness)
  if traded_outcome.train_lateness == 0 { return traded }

  // Improving may have led away from a train that was one move off.
  caught = train.caught_by_one_move(round, given, longest_run) else return traded
  descend(round, caught, longest_run, door_limit: given_lateness).0
}

// The relief may spend more at the doors than the order that he's handed does. So this returns what
// `improved` does, unless one move from that would save the train within `door_limit`. Then it
// makes that move, and goes on improving.
pub fn improved_for_relief(
  round: Round,
  given: [Size],
  longest_run: RunLength,
  door_limit: i128,
) -> List<Size> {
  proved require round.fits(given), door_limit >= rules.door_lateness(round, given)
  claim is_same_or_better(round, given, result, door_limit)
  claim rules.is_settled(round, result, longest_run, door_limit)

  spec usual = improved(round, given, longest_run)
  claim result == usual or rules.catches_missed_train(round, result, usual)

  order = improved(round, given, longest_run)
  if Outcome.of(round, order).train_lateness == 0 { return order }
  descend(round, order, longest_run, door_limit).0
}

// Returns an order that no move improves, and its outcome.
pub fn descend(
  round: Round,
  given: [Size],
  longest_run: RunLength,
  door_limit: i128,
) -> (List<Size>, Outcome) {
  proved require round.fits(given)
  claim is_same_or_better(round, given, result.0, door_limit), result.1.is_true_of(round, result.0)
  claim rules.is_settled(round, result.0, longest_run, door_limit)
  claim changes_only_for_train(round, given, result.0, longest_run)

  slots = slots_of(round, given)
  trail = trail_of(round, given)
  outcome = Outcome.after(round, trail[given.size])
  most_lateness = outcome.most_lateness_to_beat(door_limit)
  var search = Search { round, door_limit, slots, order: given, trail, outcome, most_lateness }
  loop {
    invariant identical(search.round, round),
      search.door_limit == door_limit,
      search.slots == rules.slots_of(round, given),
      is_same_or_better(round, given, search.order, door_limit),
      changes_only_for_train(round, given, search.order, longest_run)
    decreases (
      search.outcome.train_lateness,
      search.outcome.door_lateness,
      search.outcome.station_arrival,
      search.outcome.riding,
    )

    before = search.outcome
    search.sweep(longest_run)
    proof rules.same_slots(round, given, search.order)
    if not search.outcome.beats(before, door_limit) { return (search.order, search.outcome) }
  }
}

// Tries each move once.
fn Search.sweep(edit self, longest_run: RunLength) {
  proved require @slots == rules.slots_of(@round, @order)
  claim @has_ruled_out(old self, longest_run, (@slots.size, 0, 0))
  claim changes_only_for_train(@round, old @order, @order, longest_run)

  for from in 0..@slots.size {
    for size in 1..min(longest_run, @slots.size - from) + 1 {
      for to in 0..@slots.size - size + 1 {
        invariant @continues(old self), @has_ruled_out(old self, longest_run, (from, size, to))
        invariant changes_only_for_train(@round, old @order, @order, longest_run)

        @make_if_better(Move { from, size, to, is_reversed: false })
        @make_if_better(Move { from, size, to, is_reversed: true })
        proof rules.rule_out(
          old @round,
          old @order,
          old @slots,
          longest_run,
          @door_limit,
          from,
          size,
          to,
        )
      }
    }
  }
}

// True if the order has improved since `earlier`, or else none of the moves before `next` helps.
spec fn Search.has_ruled_out(
  self,
  earlier: Search,
  longest_run: Int,
  next: (Int, Int, Int),
) -> Bool {
  rules.is_better(@round, @order, earlier.order, @door_limit)
    or rules.none_helps_before(
      earlier.round, earlier.order, earlier.slots, longest_run, @door_limit, next,
    )
}

spec fn Search.continues(self, earlier: Search) -> Bool {
  identical(@round, earlier.round)
    and @door_limit == earlier.door_limit
    and @slots == earlier.slots
    and is_same_or_better(@round, earlier.order, @order, @door_limit)
}

fn Search.make_if_better(edit self, move: Move) {
  proved require move.meaning().fits(@slots.size)
  claim rules.is_better(@round, @order, old @order, @door_limit)
    == helps(@round, old @order, @slots, move.meaning(), @door_limit)
  claim @order == old @order
    or rules.catches_missed_train(@round, @order, old @order)
    or helps(@round, old @order, @slots, move.meaning(), 0)

  if not @would_help(move) { return }

  move.apply(edit @order, @slots)
  @trail = trail_of(@round, @order)
  @outcome = Outcome.after(@round, @trail[@order.size])
  @most_lateness = @outcome.most_lateness_to_beat(@door_limit)
}

// Rides the round that a move would make, without making it. It starts at the first stop that
// changes, and gives up as soon as the move is sure not to help.
fn Search.would_help(self, move: Move) -> Bool {
  proved require move.meaning().fits(@slots.size)
  claim result == helps(@round, @order, @slots, move.meaning(), @door_limit)

  spec moved = move.meaning().applied(@order, @slots)
  proof move.meaning().describe(@order, @slots)
  prove helps(@round, @order, @slots, move.meaning(), @door_limit)
    == rules.is_better(@round, moved, @order, @door_limit)
  prove every at in 0..@slots[move.first()] { moved[at] == @order[at] }
  prove every at in @slots[move.end() - 1] + 1..@order.size { moved[at] == @order[at] }
  proof rules.same_start(@round, moved, @order, @slots[move.first()])

  var slot = move.first(), progress = @trail[@slots[slot]]
  for at in @slots[move.first()]..@order.size {
    invariant progress.legs == at,
      progress.place <= @round.start(),
      move.first() <= slot <= move.end()
    invariant progress.follows(@round, moved)
    invariant if slot < move.end() { at <= @slots[slot] }
    invariant every done in 0..slot { @slots[done] < at }

    var household = @order[at]
    if slot == move.end() {
      if progress.is_no_better_than(@trail[at]) {
        proof rules.same_finish(@round, moved, @order, at)
        return false
      }
    } else if @slots[slot] == at {
      household = @order[@slots[move.source(slot)]]
      slot += 1
    }

    prove household == moved[at]
    proof rules.lateness_only_grows(@round, moved, at + 1)
    progress = progress.collect(@round, household)
    if progress.lateness > @most_lateness { return false }
  }

  outcome = Outcome.after(@round, progress)
  prove outcome.is_true_of(@round, moved)
  outcome.beats(@outcome, @door_limit)
}
