// Takes an upload out of the survey, which becomes what the other uploads alone would have made it.
//
// Each scale and number is counted under the first standing line that has it. A withdrawal only
// takes lines away, so it changes nothing but the numbers that were counted under that upload.
part withdrawal_spec

import ./category { Category }
import ./counting
import ./scale_log { Line }
import ./state {
  Contender, Contenders, LineKey, ReadingKey, samples_follow, tallies_follow, State, Upload,
  Weighing, WithdrawalReason, Withdrawal,
}

pub type CannotWithdraw = unknown_upload | already_withdrawn

// Of the weighings that were counted under the upload, `removed` no longer count, and `kept` now
// count under another. `added` are the ones that didn't count before.
pub data WeighingChanges { removed: Size = 0, kept: Size = 0, added: Size = 0 }

pub fn withdraw(
  edit state: State,
  id: Str,
  by: Str,
  at: Moment,
  reason: WithdrawalReason,
) -> WeighingChanges {
  claim fails CannotWithdraw.unknown_upload == ((old state).uploads.row(id) is none)
  claim fails CannotWithdraw.already_withdrawn == (old state).is_withdrawn(id)

  // The upload is recorded as it was, with who withdrew it, when and why.
  claim if succeeds {
    (old state).uploads.row(id) is some(was)
      and state.uploads.row(id) is some(now)
      and was.may_become(now)
      and now.withdrawal is some(record)
      and record.by == by
      and record.at == at
      and record.reason == reason
      and result.removed + result.kept == was.tally.counted
  }

  // Each of its numbers goes to the first line of another upload that has it, or else is free.
  claim if succeeds {
    every key: ReadingKey {
      if (old state).weighings.row(key)?.upload_id == id {
        is_handed_on(old state, state, id, key)
      } else {
        state.weighings.row(key) == (old state).weighings.row(key)
      }
    }
  }

  // The other uploads' lines with those numbers are judged again, and no other line is.
  claim if succeeds {
    every place: LineKey {
      if place.0 != id
          and (old state).contenders.row(place) is some(contender)
          and (old state).weighings.row(key_of(contender))?.upload_id == id {
        is_judged(state, place, contender)
      } else {
        state.rejections.row(place) == (old state).rejections.row(place)
      }
    }
  }

  // The rest are what `State.rules` needs.
  claim if succeeds {
    every other: Text {
      if other != id { is_only_rejudged(old state, state, other) }
    }
  }

  claim if succeeds {
    samples_follow(old state, state) and tallies_follow(old state, state, 0)
  }

  claim if succeeds {
    state.withdrawal_count == (old state).withdrawal_count + 1
      and state.uploads.sum_change(old state.uploads, it => Int(it.is_withdrawn())) == 1
  }

  upload = state.uploads.get(id) else fail CannotWithdraw.unknown_upload
  if upload.is_withdrawn() { fail CannotWithdraw.already_withdrawn }

  withdrawal = Withdrawal { by, at, reason, subtotals: state.subtotals(id) }
  state.uploads.put(id, Upload { ..upload, withdrawal })
  state.withdrawal_count += 1
  forget_contenders(edit state.contenders, id)

  keys = keys_counted_under(state, id)
  if keys.size != upload.tally.counted { panic("an upload's tally counts its weighings") }
  hand_on_all(edit state, id, keys)
}

fn keys_counted_under(state: State, id: Str) -> List<ReadingKey> {
  claim every key: ReadingKey {
    result.has(key) == (state.weighings.row(key)?.upload_id == id)
  }

  claim every j in 0..result.size {
    every i in 0..j { result[i] != result[j] }
  }

  var keys = List<ReadingKey>()
  for kind in Category.all {
    keys += state.weighings.all_with_key(it => it.subtotal, (id, kind.name)).keys()
  }

  keys
}

fn forget_contenders(edit contenders: Contenders, id: Str) {
  claim every place: LineKey {
    contenders.row(place) == if place.0 == id { none } else { (old contenders).row(place) }
  }

  places = contenders.keys_in(:under(id))
  for at, gone in places {
    invariant every place: LineKey {
      contenders.row(place)
        == if places[..at].has(place) { none } else { (old contenders).row(place) }
    }

    contenders.remove(gone)
  }
}

// Hands on the numbers that were counted under upload `id`, whose own contenders are gone.
fn hand_on_all(edit state: State, id: Str, keys: [ReadingKey]) -> WeighingChanges {
  proved require every place: LineKey {
    if place.0 == id { state.contenders.row(place) is none }
  }

  proved require every j in 0..keys.size {
    every i in 0..j { keys[i] != keys[j] }
  }

  claim if succeeds {
    has_handed_on(old state, state, id, keys) and keeps_books(old state, state, keys.size)
  }

  claim if succeeds { result.removed + result.kept == keys.size }

  var changes = WeighingChanges {}
  for at, key in keys {
    invariant has_handed_on(old state, state, id, keys[..at])
    invariant keeps_books(old state, state, at)
    invariant changes.removed + changes.kept == at

    weighing = hand_on(edit state, id, key)
    changes.note(weighing, state.weighings.get(key))
  }

  changes
}

// Removes a weighing, which it returns, and judges again each line that has its scale and number.
fn hand_on(edit state: State, id: Str, key: ReadingKey) -> Weighing {
  proved require every place: LineKey {
    if place.0 == id { state.contenders.row(place) is none }
  }

  claim if succeeds { (old state).weighings.row(key) == result }
  claim if succeeds { has_handed_on(old state, state, id, [key]) }
  claim if succeeds { keeps_books(old state, state, 1) }

  weighing = remove_weighing(edit state, key)
  places = places_with(state, key)
  for at, place in places {
    invariant keeps_books(old state, state, 1)
    invariant every other: ReadingKey {
      if other != key {
        state.weighings.row(other) == (old state).weighings.row(other)
      }
    }

    invariant if at == 0 {
      state.weighings.row(key) is none
    } else {
      is_counted_from(old state, state, key, places[0])
    }

    invariant every each_place: LineKey {
      if places[..at].has(each_place) {
        (old state).contenders.row(each_place) is some(contender)
          and is_judged(state, each_place, contender)
      } else {
        is_untouched(old state, state, each_place)
      }
    }

    judge_again(edit state, place)
  }

  weighing
}

// The contenders that have this scale and number, in the order of their uploads and lines.
fn places_with(state: State, key: ReadingKey) -> List<LineKey> {
  claim every place: LineKey { result.has(place) == has_contender(state, place, key) }
  claim every j in 0..result.size {
    every i in 0..j { result[i] < result[j] }
  }

  state.contenders.all_with_key(it => it.reading, key).keys()
}

fn WeighingChanges.note(edit self, weighing: Weighing, successor: Weighing?) {
  if successor?.category == weighing.category and successor?.mass == weighing.mass {
    @kept += 1
  } else {
    @removed += 1
    if successor is not none { @added += 1 }
  }
}

fn remove_weighing(edit state: State, key: ReadingKey) -> Weighing {
  weighing = state.weighings.get(key) else panic("the key came from this table")
  state.samples.put(weighing.category.name, state.sample(weighing.category).without(weighing.mass))
  state.weighings.remove(key)
  weighing
}

// Takes back what was said of a contender, and judges it as if it had just been uploaded.
fn judge_again(edit state: State, place: LineKey) {
  claim if succeeds { keeps_books(old state, state, 0) }
  claim if succeeds {
    (old state).contenders.row(place) is some(contender)
      and is_judged(state, place, contender)
      and every key: ReadingKey {
        if key == key_of(contender) and (old state).weighings.row(key) is none {
          is_counted_from(old state, state, key, place)
        } else {
          state.weighings.row(key) == (old state).weighings.row(key)
        }
      }
  }

  claim if succeeds {
    every other: LineKey {
      if other != place { is_untouched(old state, state, other) }
    }
  }

  (id, number) = place
  Contender { text, reading } = state.contenders.get(place) else panic("its place was just found")
  var upload = state.uploads.get(id) else panic("an upload is never removed")
  if upload.is_withdrawn() { panic("a withdrawn upload has no contenders") }

  if state.rejections.has(place) {
    state.rejections.remove(place)
    upload.tally.rejected -= 1
  } else {
    upload.tally.repeated -= 1
  }

  line = Line { number, text, content: :reading(reading) }
  is_weighing = counting.judge(edit state, id, line, edit upload.tally)
  if is_weighing { state.contenders.remove(place) }
  state.uploads.put(id, upload)
}
