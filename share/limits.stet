// Limits that the server enforces and the page mentions.
pub const max_roles = 24
pub const max_picture_bytes = 10_000_000
