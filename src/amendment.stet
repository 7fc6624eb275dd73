// What a crew sends to put a wrong reading right. The reading itself stays as it was sent.
import ./reading { Event, Name, ReadingId }

pub type Action =
  | withdraw               // The target doesn't count.
  | correct(event: Event)  // It counts with this event.
  | restore                // It counts as it was first sent.

// A unit numbers its amendments along with its readings.
pub data Amendment {
  id: ReadingId,
  made_at: Moment,
  stake: Name,
  target: ReadingId,
  action: Action,
}

// The action's word in the protocol.
pub table Action.word(self) -> Str {
  :withdraw   => "withdraw"
  :correct(_) => "correct"
  :restore    => "restore"
}
