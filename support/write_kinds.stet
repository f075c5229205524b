// The one list of the ways to write to a vector, for the checks that have to cover them all. The
// model in writes.tests, the proof in proved.stet and `write_range` each match on it, so none of
// them compiles until it handles a new kind.
pub type WriteKind = set | drafted | scatter | accumulate | fill | paste
