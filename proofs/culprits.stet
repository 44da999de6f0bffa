// Why the search for a conflict's notices finds some that fit no path, with none to spare.

part of assessment

internal proof fn fewer_fit(lifecycle: Lifecycle, clues: [Clue], fewer: [Clue]) {
  require every clue in fewer { clues.has(clue) }
  claim if fit_a_path(lifecycle, clues) { fit_a_path(lifecycle, fewer) }

  prove every history: History {
    if history.explains(lifecycle, clues) { history.explains(lifecycle, fewer) }
  }
}

spec fn is_needed(lifecycle: Lifecycle, suspects: [Clue], needed: [Clue], spared: Clue) -> Bool {
  fit_a_path(lifecycle, suspects + needed.filter(clue => clue != spared))
}

spec fn is_narrowed(lifecycle: Lifecycle, clues: [Clue], suspects: Int, needed: [Clue]) -> Bool {
  opaque

  0 <= suspects <= clues.size
    and not fit_a_path(lifecycle, clues[..suspects] + needed)
    and every clue in needed {
      (any at in suspects..clues.size { clues[at] == clue })
        and is_needed(lifecycle, clues[..suspects], needed, clue)
    }
}

proof fn search_begins(lifecycle: Lifecycle, clues: [Clue]) {
  require not fit_a_path(lifecycle, clues)
  claim is_narrowed(lifecycle, clues, clues.size, []) and are_distinct([])

  fewer_fit(lifecycle, clues[..clues.size] + List<Clue>(), clues)
}

proof fn trials_are_distinct(lifecycle: Lifecycle, clues: [Clue], suspects: Int, needed: [Clue]) {
  require are_distinct(clues), are_distinct(needed), is_narrowed(lifecycle, clues, suspects, needed)
  claim if fit_a_path(lifecycle, needed) { suspects > 0 } by {
    if suspects == 0 { fewer_fit(lifecycle, needed, clues[..suspects] + needed) }
  }

  claim every size in 0..=suspects { are_distinct(clues[..size] + needed) } by {
    prove every clue in needed {
      every i in 0..size { clues[i].notice != clue.notice }
    }
  }
}

proof fn search_narrows(
  lifecycle: Lifecycle,
  clues: [Clue],
  suspects: Int,
  needed: [Clue],
  found: Int,
) {
  require are_distinct(clues), are_distinct(needed), is_narrowed(lifecycle, clues, suspects, needed)
  require 0 <= found < suspects <= clues.size, fit_a_path(lifecycle, needed)
  require found == 0 or fit_a_path(lifecycle, clues[..found] + needed)
  require found + 1 == suspects or not fit_a_path(lifecycle, clues[..found + 1] + needed)
  claim is_narrowed(lifecycle, clues, found, needed + [clues[found]])
  claim are_distinct(needed + [clues[found]])

  more = needed + [clues[found]]
  prove every clue in needed { clue.notice != clues[found].notice }
  fewer_fit(lifecycle, clues[..found] + more, clues[..found + 1] + needed)
  prove not fit_a_path(lifecycle, clues[..found] + more)
  prove fit_a_path(lifecycle, clues[..found] + needed) by {
    if found == 0 { fewer_fit(lifecycle, needed, clues[..found] + needed) }
  }

  prove every spared in more { is_needed(lifecycle, clues[..found], more, spared) } by {
    rest = clues[..found] + more.filter(clue => clue != spared)
    if spared == clues[found] {
      fewer_fit(lifecycle, clues[..found] + needed, rest)
    } else {
      prove is_needed(lifecycle, clues[..suspects], needed, spared)
      fewer_fit(lifecycle, clues[..suspects] + needed.filter(clue => clue != spared), rest)
    }
  }
}

proof fn search_ends(
  lifecycle: Lifecycle,
  clues: [Clue],
  suspects: Int,
  needed: [Clue],
  notices: [Notice],
) {
  require are_distinct(clues), is_narrowed(lifecycle, clues, suspects, needed)
  require not fit_a_path(lifecycle, needed)
  require every clue in needed { notices.has(clue.notice) }
  require every notice in notices {
    any clue in needed { clue.notice == notice }
  }

  claim are_culprits(lifecycle, clues, notices)

  prove every clue in needed { clues.has(clue) }
  prove every clue in clues {
    if notices.has(clue.notice) { needed.has(clue) }
  }

  fewer_fit(lifecycle, given_by(clues, notices), needed)
  prove every spared in needed {
    fit_a_path(lifecycle, given_by(clues, notices.filter(notice => notice != spared.notice)))
  } by {
    prove is_needed(lifecycle, clues[..suspects], needed, spared)
    fewer_fit(
      lifecycle,
      clues[..suspects] + needed.filter(clue => clue != spared),
      given_by(clues, notices.filter(notice => notice != spared.notice)),
    )
  }
}
