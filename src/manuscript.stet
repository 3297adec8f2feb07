// One of the agency's manuscripts, and how far it has got.

// How far one reader has got with one manuscript.
pub type Reading = not_sent | in_hand | liked | disliked

// It has a reading for each reader, in the list's order.
pub data Manuscript { title: Text, readings: List<Reading> }
