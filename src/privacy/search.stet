// For privacy.stet: only one list of hits meets the claims of `Search.hits`.
part of search

// The hits depend only on the catalog and on each picture's verdict.
pub proof fn hits_match(search: Search, first: State, second: State, proposal: Proposal) {
  require identical(first.catalog, second.catalog)
  require every name: Name {
    rights.true_verdict(first.register.held(name), proposal)
      == rights.true_verdict(second.register.held(name), proposal)
  }

  claim if search.hits(first, proposal) returns a and search.hits(second, proposal) returns b {
    a == b
  }

  if search.hits(first, proposal) returns a and search.hits(second, proposal) returns b {
    hits_are_unique(search, first, proposal, a, b)
  }
}

proof fn hits_are_unique(search: Search, state: State, proposal: Proposal, a: [Hit], b: [Hit]) {
  require search.are_hits(state, proposal, a) and search.skips_none(state, proposal, a)
  require search.are_hits(state, proposal, b) and search.skips_none(state, proposal, b)
  claim a == b

  agree_up_to(search, state, proposal, a, b, 21)
}

spec fn same_start(a: [Hit], b: [Hit], n: Int) -> Bool {
  min(a.size, n) == min(b.size, n) and every i in 0..min(a.size, n) { a[i] == b[i] }
}

proof fn agree_up_to(search: Search, state: State, proposal: Proposal, a: [Hit], b: [Hit], n: Int) {
  require search.are_hits(state, proposal, a) and search.skips_none(state, proposal, a)
  require search.are_hits(state, proposal, b) and search.skips_none(state, proposal, b)
  require 0 <= n <= 21
  decreases n
  claim same_start(a, b, n)

  if n > 0 { agree_up_to(search, state, proposal, a, b, n - 1) }
}
