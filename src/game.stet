// A game between two members, as a plain value.
import ./pair { Seat }

pub data Game { copper: Text, tin: Text }

pub fn Game.seat_of(self, member_id: Str) -> Seat? {
  claim (result is none) == (member_id != @copper and member_id != @tin)

  if member_id == @copper { :copper } else if member_id == @tin { :tin } else { none }
}
