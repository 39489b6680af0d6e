// Takes an upload out of the survey, which becomes what the other uploads alone would have made it.
//
// Each scale and number is counted under the first standing line that has it. A withdrawal only
// takes lines away, so it changes nothing but the numbers that were counted under that upload.
import ./counting
import ./scale_log { Line }
import ./state { Duplicate, State, Upload, Weighing, Why, Withdrawal }

pub type Refusal = unknown_upload | already_withdrawn

// Of the weighings that were counted under the upload, `removed` no longer count, and `kept` now
// count under another. `added` are the ones that didn't count before.
pub data Effect { removed: Size = 0, kept: Size = 0, added: Size = 0 }

pub fn withdraw(edit state: State, id: Str, by: Str, at: Moment, reason: Why) -> Effect {
  upload = state.uploads.get(id) else fail Refusal.unknown_upload
  if upload.is_withdrawn() { fail Refusal.already_withdrawn }

  withdrawal = Withdrawal { by, at, reason, shares: state.shares(id) }
  state.uploads.put(id, Upload { ..upload, withdrawal })
  state.withdrawal_count += 1
  for place in state.duplicates.keys_in(:under(id)) { state.duplicates.remove(place) }

  keys = state.weighings.all_by(it => it.share).under(id).keys()
  if keys.size != upload.tally.counted { panic("an upload's tally counts its weighings") }

  var effect = Effect {}
  for key in keys {
    weighing = remove_weighing(edit state, key)

    // These come in the order of their uploads and lines, so the earliest takes the number.
    for place in state.duplicates.all_with_key(it => it.number, key).keys() {
      judge_again(edit state, place)
    }

    effect.note(weighing, state.weighings.get(key))
  }

  effect
}

fn Effect.note(edit self, weighing: Weighing, successor: Weighing?) {
  if successor?.category == weighing.category and successor?.mass == weighing.mass {
    @kept += 1
  } else {
    @removed += 1
    if successor is not none { @added += 1 }
  }
}

fn remove_weighing(edit state: State, key: (Text, Int)) -> Weighing {
  weighing = state.weighings.get(key) else panic("the key came from this table")
  state.samples.put(weighing.category.name, state.sample(weighing.category).without(weighing.mass))
  state.weighings.remove(key)
  weighing
}

// Takes back what was said of a duplicate, and judges it as if it had just been uploaded.
fn judge_again(edit state: State, place: (Text, Int)) {
  (id, number) = place
  Duplicate { text, reading } = state.duplicates.get(place) else panic("its place was just found")
  var upload = state.uploads.get(id) else panic("an upload is never removed")
  if upload.is_withdrawn() { panic("a withdrawn upload has no duplicates") }

  if state.rejections.has(place) {
    state.rejections.remove(place)
    upload.tally.rejected -= 1
  } else {
    upload.tally.repeated -= 1
  }

  if not state.weighings.has((reading.scale, reading.number)) { state.duplicates.remove(place) }
  counting.judge(
    edit state,
    id,
    Line { number, text, content: :reading(reading) },
    edit upload.tally,
  )
  state.uploads.put(id, upload)
}
