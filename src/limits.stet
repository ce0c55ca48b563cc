// The server's sizes and quotas. README.md lists them for users.

pub const max_part_bytes = 5 << 30
pub const max_parts = 10_000

// How long a request may take if it hashes a file's bytes or its pieces.
pub const max_reading_time = 6h

// The most extents in one session, or in one file. Without this, slices of slices could multiply
// them until one change held up every other.
pub const max_extents = 20_000

// What one uploader's pieces may add up to, unless QUOTA_MIB says otherwise.
pub const default_quota_mib = 1 << 20
pub const max_pieces_per_uploader = 1_000_000

// A slice uses no quota of bytes, so these limit the memory that one uploader's rows take.
pub const max_sessions_per_uploader = 1_000
pub const max_extents_per_uploader = 1_000_000

// A script may log in at each run, and a login past this limit ends one of its member's tokens.
pub const max_tokens_per_member = 1_000

// With less than this free, the store's disk counts as full. It's enough for the largest row.
pub const min_free_bytes = 1 << 20

// Once the stored data takes this much of the memory limit, the memory counts as full. Of 512 MB,
// that leaves a request over 50 MB, where the largest removal needs about 20.
pub const max_memory_percent = 60

// An extent and its index entry take up to about 140 bytes.
pub const memory_per_extent = 200
