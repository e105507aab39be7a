// A marshal's phone.
import ./route { Checkpoint }

pub type Label = Text where 1 <= it.size <= 200

// A phone signs in with a key of its own, which is for one checkpoint of one walk.
pub data Phone {
  walk: Text,
  checkpoint: Checkpoint,
  label: Label,
  key_hash: Text,
  last_heard: Moment? = none,
}

// It has uploaded within this many minutes. Claims use this, and the code uses `is_silent`.
pub spec fn Phone.was_heard_within(self, minutes: Int, now: Moment) -> Bool {
  @last_heard is some(heard) and now.micros() - heard.micros() <= minutes * 60_000_000
}

pub fn Phone.is_silent(self, now: Moment, limit: Duration) -> Bool {
  heard = @last_heard else return true
  now - heard > limit
}
