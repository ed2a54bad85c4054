// The last line that a connection is sent, for each way that it can end.

pub const after_quit = "Goodbye."
pub const too_quiet = "You were quiet for too long. Goodbye."
pub const too_far_behind = "You fell too far behind. Goodbye."
pub const server_full = "The server is full. Try again later."
pub const shutting_down = "The server is shutting down. Goodbye."
