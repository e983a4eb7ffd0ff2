// What can be attached to one request or answer.
pub const max_files = 5
pub const max_file_bytes = 10_000_000
