// What a withdrawal has to do. Only claims use this.
part of withdrawal

spec fn key_of(duplicate: Duplicate) -> ReadingKey {
  (duplicate.reading.scale, duplicate.reading.number)
}

spec fn has_duplicate(state: State, place: LineKey, key: ReadingKey) -> Bool {
  state.duplicates.row(place) is some(duplicate) and key_of(duplicate) == key
}

spec fn agree(weighing: Weighing, duplicate: Duplicate) -> Bool {
  weighing.category == duplicate.reading.category and weighing.mass == duplicate.reading.mass
}

// Whether the line that was a duplicate at `place` is now the weighing with this scale and number.
spec fn is_counted_from(before: State, after: State, key: ReadingKey, place: LineKey) -> Bool {
  before.duplicates.row(place) is some(duplicate)
    and key_of(duplicate) == key
    and after.weighings.row(key) is some(weighing)
    and agree(weighing, duplicate)
    and weighing.upload_id == place.0
    and after.duplicates.row(place) is none
}

// Whether the number went to the first line that has it outside upload `id`, or is free if none
// does.
spec fn is_handed_on(before: State, after: State, id: Str, key: ReadingKey) -> Bool {
  if after.weighings.row(key) is none {
    return every place: LineKey { place.0 == id or not has_duplicate(before, place, key) }
  }

  any first: LineKey {
    first.0 != id and is_counted_from(before, after, key, first) and every place: LineKey {
      if place.0 != id and has_duplicate(before, place, key) { first <= place }
    }
  }
}

// Whether a standing upload's line is listed as rejected just if it differs from what's counted,
// and can be judged again unless it's what's counted.
spec fn is_judged(state: State, place: LineKey, duplicate: Duplicate) -> Bool {
  weighing = state.weighings.row(key_of(duplicate)) else return false
  is_listed_rightly = match state.rejections.row(place) {
    none => agree(weighing, duplicate)
    some(rejection) => not agree(weighing, duplicate)
      and rejection.text == duplicate.text
      and rejection.reason == :number_taken
  }

  is_kept = match state.duplicates.row(place) {
    none => weighing.upload_id == place.0 and agree(weighing, duplicate)
    some(kept) => kept == duplicate
  }

  is_listed_rightly and is_kept and not state.is_withdrawn(place.0)
}

spec fn is_untouched(before: State, after: State, place: LineKey) -> Bool {
  after.duplicates.row(place) == before.duplicates.row(place)
    and after.rejections.row(place) == before.rejections.row(place)
}

// Whether these numbers were handed on, and no other weighing or line was touched.
spec fn has_handed_on(before: State, after: State, id: Str, keys: [ReadingKey]) -> Bool {
  (every key: ReadingKey {
    if keys.has(key) {
      is_handed_on(before, after, id, key)
    } else {
      after.weighings.row(key) == before.weighings.row(key)
    }
  })
    and every place: LineKey {
      if before.duplicates.row(place) is some(duplicate) and keys.has(key_of(duplicate)) {
        is_judged(after, place, duplicate)
      } else {
        is_untouched(before, after, place)
      }
    }
}

// What `State.rules` needs of a part of a withdrawal, which has removed `removed` weighings.
spec fn keeps_books(before: State, after: State, removed: Int) -> Bool {
  samples_follow(before, after)
    and tallies_follow(before, after, removed)
    and after.withdrawal_count == before.withdrawal_count
    and after.uploads.sum_change(before.uploads, it => Int(it.is_withdrawn())) == 0
    and every id: Text { is_only_rejudged(before, after, id) }
}

spec fn is_only_rejudged(before: State, after: State, id: Str) -> Bool {
  after.uploads.row(id) == before.uploads.row(id)
    or (before.uploads.row(id) is some(was)
      and after.uploads.row(id) is some(now)
      and was.may_become(now)
      and not now.is_withdrawn())
}
