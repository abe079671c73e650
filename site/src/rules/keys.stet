// The sliding keys that are down, and when the latest of them repeats.
import ./balance { End }

// These are in seconds.
const first_repeat_time = 0.2
const repeat_time = 0.075

// Each direction has a key in both pairs.
pub type KeyPair = arrows | letters

pub data Key { toward: End, pair: KeyPair }

pub type Keys {
  pub readonly down: List<Key> = [],
  // The last of those to be pressed is the one that's `held`, until its way is blocked.
  pub readonly held: End? = none,
  until_repeat: F64 = 0.0,
}
  // No key repeats but the latest that's still down.
  claim @held is none or @held == @down.last()?.toward

pub fn Keys.new() -> Keys { Keys {} }

pub fn Keys.press(edit self, key: Key) {
  // Its last release may never have been reported.
  @release(key)
  @down.push(key)
  @held = key.toward
  @until_repeat = first_repeat_time
}

// An earlier key that's still down takes over, from the next repeat.
pub fn Keys.release(edit self, key: Key) {
  at = @down.find(key) else return
  _ = @down.remove(at)
  if at == @down.size { @held = @down.last()?.toward }
}

pub fn Keys.release_all(edit self) {
  @down.clear()
  @held = none
}

pub fn Keys.pass_time(edit self, seconds: F64) { @until_repeat -= seconds }

// Returns the way of the held key, if it has just repeated.
pub fn Keys.repeat_if_due(edit self) -> End? {
  is_due = @held is not none and @until_repeat <= 0.0
  if not is_due { return none }
  @until_repeat = repeat_time
  @held
}

// A key whose way is blocked is still down, but no longer repeats.
pub fn Keys.block(edit self, way: End) {
  if @held == way { @held = none }
}
