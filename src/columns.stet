// The book is worked on in batches, which are stored by column so that a vector loop has one policy
// in each lane. The loops run on past the last policy, and what the unused rows give is ignored.

// A batch's text and columns should fit in a core's fastest cache.
pub const batch_size = 128

pub type Column<T> = [T; batch_size]

pub type Row = Int where 0 <= it < batch_size
pub type RowCount = Int where 0 <= it <= batch_size
