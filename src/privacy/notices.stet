// For privacy.stet: only one list meets the claims of `pulled_uses`.
part of notices

pub proof fn lists_match(first: State, second: State, viewer: Viewer, after: RightId) {
  require first.is_sound() and second.is_sound()
  require every use: Entry {
    if viewer.may_see(use.right) {
      first.register.has_entry(use) == second.register.has_entry(use)
        and if first.register.has_entry(use) {
          standings.of(first, use) == standings.of(second, use)
        }
    }
  }

  claim if pulled_uses(first, viewer, after) returns a
      and pulled_uses(second, viewer, after) returns b {
    a == b
  }

  if pulled_uses(first, viewer, after) returns a and pulled_uses(second, viewer, after) returns b {
    agree_up_to(a, b, 101)
  }
}

proof fn agree_up_to(a: [Entry], b: [Entry], n: Int) {
  require is_page(a) and every entry in a { reaches(b, entry.id) }
  require is_page(b) and every entry in b { reaches(a, entry.id) }
  require 0 <= n <= 101
  decreases n
  claim min(a.size, n) == min(b.size, n) and every i in 0..min(a.size, n) { a[i].id == b[i].id }

  if n > 0 { agree_up_to(a, b, n - 1) }
}
