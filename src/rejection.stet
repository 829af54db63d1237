// Why a request was rejected. The client is sent the case's name.
pub type Rejection =
  | unknown   // There's no such command.
  | denied    // The first line wasn't a LOGIN with a valid token.
  | busy      // The server can't take this client just now.
  | args      // It has the wrong number of arguments.
  | bad       // An argument is malformed or out of range.
  | future    // A time hasn't come yet.
  | order     // Times are in the wrong order.
  | missing   // There's no such buoy, visit, lone check or plot.
  | overlap   // The buoy has another visit during that time.
  | conflict  // The buoy has another reading or lone check for that time, or another launch time.
  | long      // The window has too many readings, or a visit of over six hours isn't `ashore`.
  | owner     // It belongs to another family.
  | full      // A quota is used up.
