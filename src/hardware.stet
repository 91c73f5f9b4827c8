// What the library asks of the daemon, for each step and each undo.

import ./plan { Target }
import ./values { Value }

// The daemon provides this.
pub port Hardware {
  // Makes one setting or entry as it's wanted. An undo asks for what was there before. After an
  // answer of `unsure`, that may be so already, and the answer should then be `done`.
  apply(request: Request) -> Answer
}

// This has a Target's fields, but only borrows them. Anything that owned memory would be copied for
// the call, and running out of memory for that would stop a commit half way.
pub data Request { path: Str, id: Int, keys: [Value], wanted: Wanted }

// A Value that's borrowed, or none at all.
pub type Wanted = removed | entry | flag(Bool) | number(Int) | text(Str)

// A code is the daemon's own, such as an errno. It isn't text, since text that wasn't valid UTF-8
// would stop the commit half way.
pub type Answer =
  | done
  // Nothing changed.
  | refused(Int)
  // The setting now has either the old value or the new one, as after a timeout.
  | unsure(Int)

pub spec fn Request.asks_for(self, target: Target, value: Value?) -> Bool {
  @path == target.path and @id == target.id and @keys == target.keys and match @wanted {
    :removed => value is none
    :entry => value is some(:entry)
    :flag(is_on) => value is some(:flag(given)) and given == is_on
    :number(number) => value is some(:number(given)) and given == number
    :text(text) => value is some(:text(given)) and given == text
  }
}

pub fn request_for(target: Target, value: Value?) -> Request {
  claim result.asks_for(target, value)

  wanted: Wanted = match value {
    none => :removed
    some(:entry) => :entry
    some(:flag(is_on)) => :flag(is_on)
    some(:number(number)) => :number(number)
    some(:text(text)) => :text(text)
  }

  Request { path: target.path, id: target.id, keys: target.keys, wanted }
}
