// What a withdrawal has to do. Only claims use this.
part of withdrawal

spec fn key_of(contender: Contender) -> ReadingKey {
  (contender.reading.scale, contender.reading.number)
}

spec fn has_contender(state: State, place: LineKey, key: ReadingKey) -> Bool {
  state.contenders.row(place) is some(contender) and key_of(contender) == key
}

spec fn agree(weighing: Weighing, contender: Contender) -> Bool {
  weighing.category == contender.reading.category and weighing.mass == contender.reading.mass
}

// Whether the line that was a contender at `place` is now the weighing with this scale and number.
spec fn is_counted_from(before: State, after: State, key: ReadingKey, place: LineKey) -> Bool {
  before.contenders.row(place) is some(contender)
    and key_of(contender) == key
    and after.weighings.row(key) is some(weighing)
    and agree(weighing, contender)
    and weighing.upload_id == place.0
    and after.contenders.row(place) is none
}

// Whether the number went to the first line that has it outside upload `id`, or is free if none
// does.
spec fn is_handed_on(before: State, after: State, id: Str, key: ReadingKey) -> Bool {
  if after.weighings.row(key) is none {
    return every place: LineKey { place.0 == id or not has_contender(before, place, key) }
  }

  any first: LineKey {
    first.0 != id and is_counted_from(before, after, key, first) and every place: LineKey {
      if place.0 != id and has_contender(before, place, key) { first <= place }
    }
  }
}

// Whether a standing upload's line is listed as rejected just if it differs from what's counted,
// and can be judged again unless it's what's counted.
spec fn is_judged(state: State, place: LineKey, contender: Contender) -> Bool {
  weighing = state.weighings.row(key_of(contender)) else return false
  is_listed_rightly = match state.rejections.row(place) {
    none => agree(weighing, contender)
    some(rejection) => not agree(weighing, contender)
      and rejection.text == contender.text
      and rejection.reason == :number_taken
  }

  is_kept = match state.contenders.row(place) {
    none => weighing.upload_id == place.0 and agree(weighing, contender)
    some(kept) => kept == contender
  }

  is_listed_rightly and is_kept and not state.is_withdrawn(place.0)
}

spec fn is_untouched(before: State, after: State, place: LineKey) -> Bool {
  after.contenders.row(place) == before.contenders.row(place)
    and after.rejections.row(place) == before.rejections.row(place)
}

// Whether these numbers were handed on, and no other weighing or line was touched.
spec fn has_handed_on(before: State, after: State, id: Str, keys: [ReadingKey]) -> Bool {
  (every key: ReadingKey {
    if keys.has(key) {
      is_handed_on(before, after, id, key)
    } else {
      after.weighings.row(key) == before.weighings.row(key)
    }
  })
    and every place: LineKey {
      if before.contenders.row(place) is some(contender) and keys.has(key_of(contender)) {
        is_judged(after, place, contender)
      } else {
        is_untouched(before, after, place)
      }
    }
}

// What `State.rules` needs of a part of a withdrawal, which has removed `removed` weighings.
spec fn keeps_books(before: State, after: State, removed: Int) -> Bool {
  samples_follow(before, after)
    and tallies_follow(before, after, removed)
    and after.withdrawal_count == before.withdrawal_count
    and after.uploads.sum_change(before.uploads, it => Int(it.is_withdrawn())) == 0
    and every id: Text { is_only_rejudged(before, after, id) }
}

spec fn is_only_rejudged(before: State, after: State, id: Str) -> Bool {
  after.uploads.row(id) == before.uploads.row(id)
    or (before.uploads.row(id) is some(was)
      and after.uploads.row(id) is some(now)
      and was.may_become(now)
      and not now.is_withdrawn())
}
