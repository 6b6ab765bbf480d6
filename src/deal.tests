// The first board that a deal draws, whether or not it's level.
pub fn first_candidate(size: BoardSize, seed: Int) -> Board {
  var rng = random.new(seed)
  candidate(size, edit rng)
}

test "both players get the same job on a level board, with nothing laid and twins that can match" {
  set_time_limit(120s)
  size = each(BoardSize.all)
  for seed in 0..40 {
    board = deal(size, seed)
    coppers = board.pairs.filter(pair => pair.owner == :copper)
    tins = board.pairs.filter(pair => pair.owner == :tin)
    expect coppers.size == size.pairs_each and board.pairs.all(pair => pair.laid == 1)
    expect coppers.map(pair => (pair.start().x, pair.start().y, pair.end().x, pair.end().y))
      == tins.map(pair => (pair.start().y, pair.start().x, pair.end().y, pair.end().x))
    expect coppers.map(pair => (pair.start().side, pair.end().side, pair.is_twin))
      == tins.map(pair => (pair.start().side, pair.end().side, pair.is_twin))

    spans = coppers.filter(pair => pair.is_twin).map(pair => pair.start().distance_to(pair.end()))
    expect spans.size == 2 and spans.sum() % 2 == 0
    expect score.is_level(board)
  }
}

test "the seed decides the board" {
  expect deal(:small, 1) == deal(:small, 1) and deal(:small, 1) != deal(:small, 2)
}
