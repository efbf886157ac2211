// Finds the pictures that have some tags and can be used, a page at a time.
part privacy/search

import ./names { Name, Tag }
import ./reply { Reply }
import ./rights { Proposal, Verdict }
import ./state { State }

const page_size = 20

// Pages go in the order of the pictures' names. So each can read the latest rights, and still no
// picture comes twice.
pub data Search { tags: List<Tag>, only_cleared: Bool, after: Name? = none }

pub data Page { reply: Reply, rest: Search? }

data Hit { name: Name, verdict: Verdict }

// Whether the picture belongs on this page or a later one.
spec fn Search.finds(self, state: State, proposal: Proposal, name: Name) -> Bool {
  verdict = rights.true_verdict(state.register.held(name), proposal)
  state.catalog.is_ahead(name, @tags, @after)
    and (verdict is :cleared or (verdict is :partial and not @only_cleared))
}

pub fn Search.page(self, state: State, proposal: Proposal) -> Page {
  claim succeeds

  // **Clearance.** Each row calls its picture what it is.
  claim if succeeds {
    hits = @hits(state, proposal)
    result.reply.rows.size == min(hits.size, 20) and every at, row in result.reply.rows {
      name = hits[at].name
      verdict = rights.true_verdict(state.register.held(name), proposal)
      state.catalog.entry(name) is some(picture)
        and row == "{name} {verdict.name} {picture.caption}"
    }
  }

  // The next page begins just after this one's last row.
  claim if succeeds {
    hits = @hits(state, proposal)
    if hits.size > 20 {
      result.reply.status == "OK more" and result.rest == Search { ..self, after: hits[19].name }
    } else {
      result.reply.status == "OK end" and result.rest is none
    }
  }

  hits = @hits(state, proposal)
  rows = hits.first_items(page_size).map(hit => {
    "{hit.name} {hit.verdict.name} {state.catalog.picture(hit.name).caption}"
  })

  if hits.size <= page_size { return Page { reply: reply.ok("end", rows), rest: none } }
  Page { reply: reply.ok("more", rows), rest: Search { ..self, after: hits[page_size - 1].name } }
}

// Returns a page of pictures and one extra, which shows that there's another page.
fn Search.hits(self, state: State, proposal: Proposal) -> List<Hit> {
  claim @are_hits(state, proposal, result) and @skips_none(state, proposal, result)

  var hits = List<Hit>()
  for row in state.catalog.candidates(@tags, @after) {
    invariant hits.size <= page_size and @are_hits(state, proposal, hits)
    invariant every name: Name {
      if _rest.rows_left().has(name) {
        every hit in hits { hit.name < name }
      }
    }

    invariant every name: Name {
      if @finds(state, proposal, name) {
        _rest.rows_left().has(name) or any hit in hits { hit.name == name }
      }
    }

    (name, picture) = (row.key(), row.value())
    if not @tags.all(tag => picture.tags.has(tag)) { continue }
    verdict = rights.verdict(state.register.rights_for(name, proposal), proposal)
    if @shows(verdict) { hits.push(Hit { name, verdict }) }
    if hits.size > page_size { break }
  }

  hits
}

// Whether each of these belongs in the results and has its true verdict, and they're in order.
spec fn Search.are_hits(self, state: State, proposal: Proposal, hits: [Hit]) -> Bool {
  hits.size <= 21
    and (every hit in hits {
      @finds(state, proposal, hit.name)
        and hit.verdict == rights.true_verdict(state.register.held(hit.name), proposal)
    })
    and every j in 0..hits.size {
      every i in 0..j { hits[i].name < hits[j].name }
    }
}

spec fn Search.skips_none(self, state: State, proposal: Proposal, hits: [Hit]) -> Bool {
  every name: Name {
    if @finds(state, proposal, name) {
      (any hit in hits { hit.name == name }) or (hits.size == 21 and hits[20].name < name)
    }
  }
}

fn Search.shows(self, verdict: Verdict) -> Bool {
  match verdict {
    :cleared => true
    :partial => not @only_cleared
    :blocked => false
  }
}
