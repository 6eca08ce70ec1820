import ./model
import ./samples { Sample }
import /src/moves { Move, slots_of }

fn applied(move: Move, slots: [Size] = [0, 1, 2, 3, 4, 5]) -> List<Size> {
  var order: List<Size> = [0, 1, 2, 3, 4, 5]
  move.apply(edit order, slots)
  order
}

test "a run is reversed where it stands" {
  expect applied(Move { from: 1, size: 3, to: 1, is_reversed: true }) == [0, 3, 2, 1, 4, 5]
}

test "a run is relocated later or earlier, either way round" {
  expect applied(Move { from: 0, size: 2, to: 3, is_reversed: false }) == [2, 3, 4, 0, 1, 5]
  expect applied(Move { from: 4, size: 2, to: 1, is_reversed: true }) == [0, 5, 4, 1, 2, 3]
}

test "stops flow around a pinned one" {
  move = Move { from: 0, size: 1, to: 3, is_reversed: false }
  expect applied(move, [0, 1, 3, 4, 5]) == [1, 3, 2, 4, 0, 5]
}

test "every move agrees with the plain model" (sample: Sample) {
  (round, order) = sample.make()
  for move in model.all_moves(round, order.size) {
    var changed = copy order
    move.apply(edit changed, slots_of(round, order))
    expect changed == model.moved(round, order, move)
  }
}
