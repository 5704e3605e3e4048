// Returns a pacer to which sifting and probing look free, and searching looks costly.
pub fn eager(search: Search) -> Pacer {
  searches = List.filled(search.requests.size, 1 << 30)
  Pacer { ..Pacer(search), prices: Prices { probe: 0, sifting: 0, searches } }
}

// Returns a pacer that lets the drafts finish in one turn.
pub fn generous(search: Search) -> Pacer {
  Pacer { ..Pacer(search), account: Account { spent: 1 << 40 } }
}

test "the drafts wait for a long search, and then for it to double" {
  request = Request { width: 60.0, length: none }
  var pacer = Pacer(Search { requests: [request], limit: 3, only_symmetrical: false })
  _ = pacer.start_search(0, 0)

  var allowances = List<Int>()
  for _ in 0..20 {
    pacer.note_candidates(Range { low: 1, high: 1000 }, 0)
    if pacer.are_drafts_due() { allowances.push(pacer.allow_drafts(false)) }
  }

  expect allowances == [5000, 10_000, 20_000]
}
