// The turns that the service takes for a player: one that's overdue, and an order that's due at
// once.
part of game

// When the service next has to look at this game. An order is due just after its turn begins, so
// that two in a row never have the same time, which would look like a job that did nothing.
pub fn Game.due_at(self) -> Moment? {
  :playing(turn) = @phase else return none
  if @orders_of(turn.seat).is_due { turn.ends - turn_time + 1ms } else { turn.ends }
}

pub fn Game.is_overdue(self, now: Moment) -> Bool { @phase is :playing(turn) and turn.ends <= now }

pub fn Game.has_order_due(self) -> Bool {
  @phase is :playing(turn) and @orders_of(turn.seat).is_due
}

// When a player's day has run out, the service plays the first of their orders that the board
// accepts, or else advances for them. The next day starts now, and not at the missed deadline, so
// an outage costs nobody more than one turn.
pub fn Game.play_overdue_turn(edit self, now: Moment) {
  claim if (old @phase) is :playing(turn) and turn.ends <= now {
    @history.last() is some(played)
      and played.seat == turn.seat
      and played.at == now
      and played.by_service
      and @follows(old self, played)
      and if played.by_order {
        (old self).orders_of(turn.seat).has_next(played.move)
      } else {
        @is_advanced(old self, played) and @orders_of(turn.seat).moves.is_empty()
      }
  } else {
    self == old self
  }

  // An order along a held route can't be refused, so if it's the first, it's played.
  claim if (old @phase) is :playing(turn)
      and turn.ends <= now
      and (old self).orders_of(turn.seat).moves.first() is some(first)
      and (old @board).may_lay(turn.seat, first)
      and (old @board).pairs[first.pair].holds(first.steps) {
    @history.last() is some(played) and played.by_order and played.move == first
  }

  :playing(turn) = @phase else return
  if now < turn.ends { return }
  while not @orders_of(turn.seat).moves.is_empty() {
    invariant @differs_only_in_orders(old self, turn.seat)
    invariant @orders_of(turn.seat).has_whole_pairs_of((old self).orders_of(turn.seat))

    move = copy @orders_of(turn.seat).moves[0]
    @play_order(turn.seat, move, now) catch why {
      @set_orders(turn.seat, @orders_of(turn.seat).dropping(move.pair, why))
      continue
    }

    return
  }

  @advance_for(turn.seat, now)
}

// Plays the order that a new turn has made due. If the board refuses it, nothing is dropped, and
// the player has the rest of their day.
pub fn Game.play_due_order(edit self, now: Moment) {
  claim if (old @phase) is :playing(turn) and (old self).orders_of(turn.seat).is_due {
    had = (old self).orders_of(turn.seat)
    order = Played {
      seat: turn.seat,
      move: had.moves[0],
      at: now,
      by_service: true,
      by_order: true,
    }

    @follows(old self, order)
      or (@differs_only_in_orders(old self, turn.seat)
        and @orders_of(turn.seat) == Orders { ..had, is_due: false })
  } else {
    self == old self
  }

  :playing(turn) = @phase else return
  orders = copy @orders_of(turn.seat)
  if not orders.is_due { return }
  @play_order(turn.seat, orders.moves[0], now) catch _ {
    @set_orders(turn.seat, Orders { ..orders, is_due: false })
  }
}

fn Game.play_order(edit self, seat: Seat, move: Move, now: Moment) {
  claim if succeeds {
    @follows(old self, Played { seat, move, at: now, by_service: true, by_order: true })
  } else {
    self == old self
  }

  @record(@board.after(seat, move), Played {
    seat,
    move,
    at: now,
    by_service: true,
    by_order: true,
  })
}

fn Game.advance_for(edit self, seat: Seat, now: Moment) {
  proved require @board.has_work_for(seat)
  claim @history.last() is some(played)
    and played == Played { seat, move: played.move, at: now, by_service: true }
    and @follows(old self, played)
    and @is_advanced(old self, played)
  claim if (old self).orders_of(seat).moves.is_empty() { @orders_of(seat).moves.is_empty() }
  claim never panics

  pair = @board.pairs.find_where(pair => pair.owner == seat and not pair.is_finished())
    else panic("the player to move has a pair to finish")
  played = Played { seat, move: @board.advance(pair), at: now, by_service: true }
  @record(@board.after_advance(pair), played)
}
