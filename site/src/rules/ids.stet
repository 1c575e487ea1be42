// Each kind of record has its own kind of id, so one can't be used in place of another.
pub type OfficeId = distinct Int
pub type MemberId = distinct Int
pub type ItemId = distinct Int
pub type RingId = distinct Int
