// A marshal's phone.
import ./route { Checkpoint }

pub type Label = Text where 1 <= it.size <= 200

// A phone signs in with a key of its own, which is for one checkpoint of one walk.
pub data Phone {
  walk: Text,
  checkpoint: Checkpoint,
  label: Label,
  key_hash: Text,
  last_heard: Moment? = none,
}

pub fn Phone.is_silent(self, now: Moment, limit: Duration) -> Bool {
  heard = @last_heard else return true
  now - heard > limit
}
