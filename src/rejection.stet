// Why a request was rejected. The client is sent the case's name.
pub type Rejection =
  | unknown  // There's no such command.
  | args     // It has the wrong number of arguments.
  | bad      // An argument is malformed or out of range.
  | future   // A time hasn't come yet.
  | full     // A quota is used up.
