// Why the search for a conflict's notices finds some that fit no path, with none to spare.

part of assessment

internal proof fn fewer_fit(lifecycle: Lifecycle, clues: [Clue], fewer: [Clue]) {
  require every clue in fewer { clues.has(clue) }
  claim if fit_a_path(lifecycle, clues) { fit_a_path(lifecycle, fewer) }
}

spec fn is_needed(lifecycle: Lifecycle, suspects: [Clue], needed: [Clue], spared: Clue) -> Bool {
  fit_a_path(lifecycle, suspects + needed.filter(clue => clue != spared))
}

spec fn is_narrowed(lifecycle: Lifecycle, clues: [Clue], suspects: Int, needed: [Clue]) -> Bool {
  opaque

  0 <= suspects <= clues.size
    and not fit_a_path(lifecycle, clues[..suspects] + needed)
    and every clue in needed {
      (any at in suspects..clues.size { clues[at] == clue })
        and is_needed(lifecycle, clues[..suspects], needed, clue)
    }
}

proof fn search_narrows(
  lifecycle: Lifecycle,
  clues: [Clue],
  suspects: Int,
  needed: [Clue],
  found: Int,
) {
  require are_distinct(clues), are_distinct(needed), is_narrowed(lifecycle, clues, suspects, needed)
  require 0 <= found < suspects <= clues.size, fit_a_path(lifecycle, needed)
  require found == 0 or fit_a_path(lifecycle, clues[..found] + needed)
  require found + 1 == suspects or not fit_a_path(lifecycle, clues[..found + 1] + needed)
  claim is_narrowed(lifecycle, clues, found, needed + [clues[found]])
  claim are_distinct(needed + [clues[found]])

  more = needed + [clues[found]]
  prove every clue in needed { clue.notice != clues[found].notice }
  fewer_fit(lifecycle, clues[..found] + more, clues[..found + 1] + needed)

  prove every spared in more { is_needed(lifecycle, clues[..found], more, spared) } by {
    rest = clues[..found] + more.filter(clue => clue != spared)
    if spared != clues[found] {
      fewer_fit(lifecycle, clues[..suspects] + needed.filter(clue => clue != spared), rest)
    }
  }
}

proof fn search_ends(
  lifecycle: Lifecycle,
  clues: [Clue],
  suspects: Int,
  needed: [Clue],
  notices: [Notice],
) {
  require are_distinct(clues), is_narrowed(lifecycle, clues, suspects, needed)
  require not fit_a_path(lifecycle, needed), has_no_repeats(notices)
  require every clue in needed { notices.has(clue.notice) }
  require every notice in notices {
    any clue in needed { clue.notice == notice }
  }

  claim are_culprits(lifecycle, clues, notices)

  prove every spared in needed {
    fit_a_path(lifecycle, given_by(clues, notices.filter(notice => notice != spared.notice)))
  } by {
    fewer_fit(
      lifecycle,
      clues[..suspects] + needed.filter(clue => clue != spared),
      given_by(clues, notices.filter(notice => notice != spared.notice)),
    )
  }
}
