// Why a request was turned down. The client gets "ERR", the code's name and the detail.

pub type Code =
  | unknown  // There's no such command.
  | bad      // An argument is missing, malformed or out of range.
  | denied   // The client hasn't signed in, or the command isn't for that kind of user.
  | first    // Another command has to come first.
  | missing  // Something that the request names doesn't exist.
  | exists   // The name is already taken.
  | blocked  // Other rights are in the way, and the reply's rows say where.
  | full     // A quota or the store is full.
  | busy     // The server can't do that just now.
  | down     // A change couldn't be saved just now, and had no effect.
  | unsure   // A change may or may not have been saved.

pub data Rejection { code: Code, detail: Text }

pub fn Rejection.new(code: Code, take detail: Text) -> Rejection { Rejection { code, detail } }

// ## When the request is fine, but the server can't see it through

pub fn short_of_memory() -> Rejection {
  Rejection(:busy, "there's too little memory for that, so try again or ask for less")
}

pub fn out_of_time() -> Rejection {
  Rejection(:busy, "that took too long, so try again or ask for less")
}

pub fn no_room() -> Rejection { Rejection(:full, "the server has no room to save it") }

pub fn unsure() -> Rejection { Rejection(:unsure, "it may or may not have been saved") }
