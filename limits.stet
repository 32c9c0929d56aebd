// A lemma's Ints have no limits, so one that goes into a map or a record has to be known to fit.
// Require that, since an importer's release may not infer it as this project's proofs do.

pub spec fn is_int(number: Int) -> Bool { -(1 << 63) <= number < 1 << 63 }
