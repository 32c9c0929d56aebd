// General words that the claims of several modules use.

// A lemma's Ints have no limits, so one that goes into a map or a record has to be known to fit.
// Require that, since an importer's release may not infer it as this project's proofs do.
pub spec fn is_int(number: Int) -> Bool { -(1 << 63) <= number < 1 << 63 }

// Whether no two are the same. To compare items by a key, use std's `all_distinct`.
pub spec fn are_distinct<T: Exact>(items: [T]) -> Bool {
  every j in 0..items.size {
    every i in 0..j { items[i] != items[j] }
  }
}
