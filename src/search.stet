// Finds the pictures that have some tags and can be used, a page at a time.
import ./names { Name, Tag }
import ./reply { Reply }
import ./rights { Proposal, Verdict }
import ./state { State }

const page_size = 20

// Pages go in the order of the pictures' names. So each can read the latest rights, and still no
// picture comes twice.
pub data Search { tags: List<Tag>, only_cleared: Bool, after: Name? = none }

pub data Page { reply: Reply, rest: Search? }

data Hit { name: Name, verdict: Verdict }

pub fn Search.page(self, state: State, proposal: Proposal) -> Page {
  var hits = List<Hit>()
  state.catalog.scan_tagged(@tags, @after, name => {
    verdict = rights.verdict(state.register.rights_of(name), proposal)
    if @shows(verdict) { hits.push(Hit { name, verdict }) }
    hits.size <= page_size  // One extra shows that there's another page.
  })

  rows = hits.first_items(page_size).map(hit => {
    "{hit.name} {hit.verdict.name} {state.catalog.picture(hit.name).caption}"
  })

  if hits.size <= page_size { return Page { reply: reply.ok("end", rows), rest: none } }
  Page { reply: reply.ok("more", rows), rest: Search { ..self, after: hits[page_size - 1].name } }
}

fn Search.shows(self, verdict: Verdict) -> Bool {
  match verdict {
    :cleared => true
    :partial => not @only_cleared
    :blocked => false
  }
}
