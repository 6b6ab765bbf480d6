// Proves that a player can't tell what orders their rival has left. Nothing calls this code.
//
// Take two games that differ only in the rival's orders. They're shown alike, and whatever the
// player does is answered alike, and leaves two games that still differ only in those.
import server/members { Members }
import ./board { Board, Move, Refusal }
import ./game { Game, OutOfTurn }
import ./orders { BadOrders }
import ./pair { Seat }
import ./views

pub fn games_are_shown_alike(
  one: Game,
  other: Game,
  you: Seat,
  id: Str,
  everyone: Members,
  previewed: Board,
) -> Bool {
  claim if one.differs_only_in_orders(other, you.rival()) { result }

  views.summarize(id, one, you, everyone) == views.summarize(id, other, you, everyone)
    and views.show(id, one, you, everyone) == views.show(id, other, you, everyone)
    and views.show_on(previewed, id, one, you, everyone)
      == views.show_on(previewed, id, other, you, everyone)
}

pub type Action =
  | play(turn_number: Int, move: Move)
  | leave_orders(turn_number: Int, wanted: List<Move?>, at_once: Bool)
  | resign

type Answer = done | planned(Board) | refused(Refusal) | out_of_turn(OutOfTurn) | bad(BadOrders)

fn act(edit game: Game, you: Seat, action: Action, now: Moment) -> Answer {
  {
    match action {
      :play(turn_number, move) => game.play(you, turn_number, move, now)
      :resign => game.resign(you)
      :leave_orders(turn_number, wanted, at_once) => {
        plan = game.plan(you, turn_number, wanted)
        game.leave_orders(you, plan, at_once)
        return :planned(plan.board)
      }
    }
  } catch e {
    return match e {
      Refusal(why) => :refused(why)
      OutOfTurn(why) => :out_of_turn(why)
      BadOrders(why) => :bad(why)
    }
  }

  :done
}

pub fn actions_are_answered_alike(
  edit one: Game,
  edit other: Game,
  you: Seat,
  action: Action,
  now: Moment,
) -> ProofOnly<Bool> {
  claim if (old one).differs_only_in_orders(old other, you.rival()) {
    result and one.differs_only_in_orders(other, you.rival())
  }

  answers = (act(edit one, you, action, now), act(edit other, you, action, now))
  proof_only(answers.0 == answers.1)
}
