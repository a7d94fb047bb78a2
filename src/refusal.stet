// Why a request was refused, or has no result. Each case holds a message for a person to read.
pub type Refusal =
  | invalid(Text)    // The request is malformed, or its building doesn't make sense.
  | not_found(Text)  // It names something that doesn't exist.
  | exists(Text)     // It would create something whose name is taken.
  | too_large(Text)  // It's over a limit on size.
  | full(Text)       // The connection or the server can't hold any more.
  | busy(Text)       // The connection has too many unfinished jobs.
  | canceled(Text)   // The client canceled a job.
  | stopped(Text)    // A job began, but ran out of memory or met a bug.

pub fn Refusal.code_and_message(self) -> (Str, Str) {
  match self {
    :invalid(message) => ("invalid", message)
    :not_found(message) => ("not_found", message)
    :exists(message) => ("exists", message)
    :too_large(message) => ("too_large", message)
    :full(message) => ("full", message)
    :busy(message) => ("busy", message)
    :canceled(message) => ("canceled", message)
    :stopped(message) => ("stopped", message)
  }
}

pub fn Refusal.prefixed(self, prefix: Str) -> Refusal {
  match self {
    :invalid(message) => :invalid(prefix + message)
    :not_found(message) => :not_found(prefix + message)
    :exists(message) => :exists(prefix + message)
    :too_large(message) => :too_large(prefix + message)
    :full(message) => :full(prefix + message)
    :busy(message) => :busy(prefix + message)
    :canceled(message) => :canceled(prefix + message)
    :stopped(message) => :stopped(prefix + message)
  }
}
