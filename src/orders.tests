import ./sketch { board_with, routed, steps, top }

test "50 orders are accepted, and 51 aren't, even if they could be played" {
  letters = ("e".repeat(15) + "s" + "w".repeat(15) + "s").repeat(2)
  board = board_with(16, [routed(:tin, top(0, 0), letters)])
  wanted = steps(letters).map(step => some(Move { pair: 0, steps: [step] }))
  expect Plan(1, board, :tin, wanted[..50]).board.pairs[0].laid == 51
  expect Plan(1, board, :tin, wanted[..51]) fails BadOrders.too_many
}
