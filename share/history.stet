// What has happened to a week since its draw. Every grower may see all of it.
import time { Date }
import ./entry { Entry }
import ./week { Weekday }

pub data Move { entry: Entry, day: Weekday }
pub data HandOut { by: Text, placed: List<Move> }
pub type Deed = gave_back(Move) | handed_out(HandOut)

pub fn Deed.moves(self) -> List<Move> {
  match self {
    :gave_back(move) => [move]
    :handed_out(hand_out) => hand_out.placed
  }
}

// `on` is the date at the mill, since the rules can't read its time zone.
pub data Event { at: Moment, on: Date, deed: Deed }
