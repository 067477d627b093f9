import ./cuts { Cut, Mark }

// A cut in which no shard has retired.
pub fn cut_of(lengths: [Size]) -> Cut { Cut(lengths.map(length => Mark { length })) }
