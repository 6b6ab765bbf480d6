import ./sketch { board_with, routed, top }

test "laid copper, holes and held routes are drawn on their own sides" {
  board = board_with(5, [
    routed(:copper, top(0, 1), "seenese", laid: 8),
    Pair { ..routed(:tin, top(1, 0), "sdssedse", laid: 5), is_twin: true },
  ])

  expect draw(board) == """
       top                 bottom
       0  1  2  3  4       0  1  2  3  4
     0 ·  B  ·  ·  ·     0 ·  ·  ·  ·  ·
          ║
     1 A  ●  ┏━━┓  ·     1 ·  ●  ·  ·  ·
       ┃     ┃  ┃             ║
     2 ┗━━━━━┛  ┗━━a     2 ·  ║  ·  ·  ·
                              ║
     3 ·  ·  ○  ·  ·     3 ·  ◆╌╌○  ·  ·
             ╎
     4 ·  ·  ╰╌╌b  ·     4 ·  ·  ·  ·  ·

    A first pad   a second pad   ◆ tip   ● hole
    ━━ copper's track   ══ tin's track   ╌╌ ○ held route

    A  copper       length 7, 0 holes, 43 points, finished
    B  tin twin     length 6, 2 holes, 38 points

    """
}
