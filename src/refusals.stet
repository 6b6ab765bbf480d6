// The replies that players get when a game, a board or their orders refuse something.
import error
import ./board { Refusal }
import ./game { OutOfTurn }
import ./orders { BadOrders, max_orders }

// Runs `action`, and turns whatever refuses it into the error that the player is sent.
pub fn as_errors<T>(action: fn() -> T fails Refusal | OutOfTurn | BadOrders | error.Error) -> T {
  action() catch e {
    match e {
      Refusal(why) => fail refused(why)
      OutOfTurn(why) => fail conflict(why)
      BadOrders(why) => fail bad_orders(why)
      error.Error(other) => fail other
    }
  }
}

pub fn refused(why: Refusal) -> error.Error {
  reason: error.Sentence = match why {
    :not_your_pair => "you have no pair of that name"
    :pair_is_finished => "a track ends at its second pad"
    :not_one_turn => "a turn is one to three steps of track, or one hole"
    :off_the_board => "that leaves the board"
    :touches_copper => "that touches a pad, a track or a hole"
    :no_way_to_finish => "no way was found to finish every pair after that"
  }

  error.new(422, reason, code: "{why}")
}

fn conflict(why: OutOfTurn) -> error.Error {
  reason: error.Sentence = match why {
    :not_started => "the challenge hasn't been accepted"
    :already_started => "the challenge has already been accepted"
    :game_is_over => "the game is over"
    :not_your_turn => "it's your rival's turn"
    :wrong_turn_number => "that isn't the number of the current turn"
  }

  error.conflict(reason, code: "{why}")
}

fn bad_orders(bad: BadOrders) -> error.Error {
  match bad {
    :too_many =>
      error.new(422, "you can leave at most {max_orders} orders", code: "too_many_orders")
    :refused(position, why) => error.with_field(refused(why), "moves[{position}]")
  }
}
