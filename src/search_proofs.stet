// The terms in which the search's own steps are proved. No public claim uses them.

part of search

// True if this is a search of `given`, with the limit at the doors that `given` sets.
spec fn Search.began_with(self, round: Round, given: [Size]) -> Bool {
  identical(@round, round)
    and @door_limit == rules.door_lateness(round, given)
    and is_same_or_better(round, given, @order, @door_limit)
}

// True if this is the same search as `earlier`, and has lost no ground.
spec fn Search.continues(self, earlier: Search) -> Bool {
  identical(@round, earlier.round)
    and @door_limit == earlier.door_limit
    and @slots == earlier.slots
    and is_same_or_better(@round, earlier.order, @order, @door_limit)
}

spec fn Search.has_gained_on(self, earlier: Search, aim: Aim) -> Bool {
  aim.prefers(@round, @order, earlier.order, @door_limit)
}

spec fn Search.is_helped_by(self, move: rules.Move, aim: Aim) -> Bool {
  opaque

  aim.prefers(@round, move.applied(@order, @slots), @order, @door_limit)
}

// True if none of the moves whose (from, size, to) comes before `next` helps.
spec fn Search.none_helps_before(self, next: (Int, Int, Int), longest_run: Int, aim: Aim) -> Bool {
  every move: rules.Move {
    if move.fits(@slots.size)
        and move.size <= longest_run
        and (move.from, move.size, move.to) < next {
      not @is_helped_by(move, aim)
    }
  }
}

// Trying both directions rules out one more (from, size, to).
proof fn rule_out(search: Search, from: Int, size: Int, to: Int, longest_run: Int, aim: Aim) {
  claim if search.none_helps_before((from, size, to), longest_run, aim)
      and not search.is_helped_by(rules.Move { from, size, to, is_reversed: false }, aim)
      and not search.is_helped_by(rules.Move { from, size, to, is_reversed: true }, aim) {
    search.none_helps_before((from, size, to + 1), longest_run, aim)
  }
}

spec fn Search.is_settled(self, longest_run: Int, aim: Aim) -> Bool {
  @none_helps_before((@slots.size, 0, 0), longest_run, aim)
}

// What being settled for each aim comes to, in the terms of the public claims.
proof fn Search.explain_settled(self, longest_run: Int) {
  claim if @is_settled(longest_run, :train_first) {
    rules.is_settled(@round, @order, longest_run, @door_limit)
  }

  claim if @is_settled(longest_run, :doors_first) and rules.catches_train(@round, @order) {
    rules.is_settled(@round, @order, longest_run, @door_limit)
  }

  claim if not rules.catches_train(@round, @order) {
    @is_settled(longest_run, :train_only)
      == rules.is_train_out_of_reach(@round, @order, longest_run, @door_limit)
  }
}

// True if the order is as it was, or else a move helped and the aim prefers the new order. If it
// was settled with the doors first, then any change has caught the train.
spec fn Search.changed_only_for(self, aim: Aim, earlier: Search, longest_run: Int) -> Bool {
  @order == earlier.order
    or (@has_gained_on(earlier, aim)
      and not earlier.is_settled(longest_run, aim)
      and if earlier.is_settled(longest_run, :doors_first) {
        rules.catches_missed_train(@round, @order, earlier.order)
      })
}
