// Counts a log's readings toward the survey.
import ./category { Category }
import ./sample
import ./scale_log { Line, Reading }
import ./state { Contender, LineKey, ReadingKey, Rejection, samples_follow, State, Tally, Weighing }

// Adds each line to its category's sample or lists it as rejected, unless it was counted before.
// A rejected line doesn't use up its reading's number, so a corrected log can still be counted.
pub fn count_lines(edit state: State, upload_id: Str, lines: [Line]) -> Tally {
  claim if succeeds {
    result.counted + result.repeated + result.rejected == lines.size
  }

  // No reading is dropped unseen.
  claim if succeeds {
    every line in lines { is_counted(state, line) or is_listed(state, upload_id, line) }
  }

  // No weighing is made up: each new one is the first reading in this log with its scale and
  // number.
  claim if succeeds { weighings_come_from(old state, state, upload_id, lines) }

  // No rejection is made up: each new one is a line of this log that isn't counted, and says why.
  claim if succeeds { rejections_come_from(old state, state, upload_id, lines) }

  // So a repeat is never listed as rejected. `scale_log.parse` gives each line its own number.
  claim if succeeds and every j in 0..lines.size {
    every i in 0..j { lines[i].number < lines[j].number }
  } {
    every line in lines {
      if is_counted(state, line) {
        state.rejections.row((upload_id, line.number))
          == (old state).rejections.row((upload_id, line.number))
      }
    }
  }

  // The tally says how many rows were added, and so the rest of the lines were repeats.
  claim if succeeds {
    result.counted == state.weighings.sum_change(old state.weighings, _ => 1)
      and result.rejected == state.rejections.sum_change(old state.rejections, _ => 1)
  }

  // The totals move by just the weighings that were added.
  claim if succeeds { samples_follow(old state, state) }

  // Each valid line that isn't a new weighing is kept, so that a withdrawal can judge it again.
  claim if succeeds {
    every line in lines { is_kept(state, upload_id, line) }
  }

  // A log is only refused if a category has no room for it.
  claim if fails {
    any kind: Category { state.samples.row(kind.name)?.count == sample.max_count }
  }

  // Once a log has been counted it has nothing new, and a log with nothing new moves no figure.
  claim if succeeds {
    every line in lines { not is_new(state, line) }
  }

  claim if succeeds and every line in lines { not is_new(old state, line) } {
    result.counted == 0 and identical(state.samples, old state.samples)
  }

  var tally = Tally {}
  for at, line in lines {
    invariant tally.counted + tally.repeated + tally.rejected == at
    invariant every done in lines[..at] {
      (is_counted(state, done) or is_listed(state, upload_id, done)) and not is_new(state, done)
    }

    invariant samples_follow(old state, state)
    invariant every done in lines[..at] { is_kept(state, upload_id, done) }
    invariant weighings_come_from(old state, state, upload_id, lines[..at])
    invariant rejections_come_from(old state, state, upload_id, lines[..at])
    invariant tally.counted == state.weighings.sum_change(old state.weighings, _ => 1)
    invariant tally.rejected == state.rejections.sum_change(old state.rejections, _ => 1)
    invariant if every each_line in lines { not is_new(old state, each_line) } {
      tally.counted == 0
        and identical(state.samples, old state.samples)
        and identical(state.weighings, old state.weighings)
    }

    is_weighing = judge(edit state, upload_id, line, edit tally)
    if not is_weighing and line.content is :reading(reading) {
      state.contenders.insert((upload_id, line.number), Contender { text: line.text, reading })
    }
  }

  tally
}

// Counts one line or lists it as rejected, unless it's a repeat, and adds it to its upload's tally.
// Returns whether it was counted.
pub fn judge(edit state: State, upload_id: Str, line: Line, edit tally: Tally) -> Bool {
  match outcome_of(state, line) {
    :new(reading) => {
      add_weighing(edit state, upload_id, reading)
      tally.counted += 1
      return true
    }
    :repeat => tally.repeated += 1
    :rejected(reason) => {
      state.rejections.insert((upload_id, line.number), Rejection { text: line.text, reason })
      tally.rejected += 1
    }
  }

  false
}

spec fn is_counted(state: State, line: Line) -> Bool {
  line.content is :reading(reading)
    and state.weighings.row((reading.scale, reading.number)) is some(weighing)
    and weighing.category == reading.category
    and weighing.mass == reading.mass
}

spec fn is_listed(state: State, upload_id: Str, line: Line) -> Bool {
  state.rejections.row((upload_id, line.number)) is some(rejection) and rejection.text == line.text
}

spec fn is_kept(state: State, upload_id: Str, line: Line) -> Bool {
  :reading(reading) = line.content else return true
  state.contenders.row((upload_id, line.number)) == Contender { text: line.text, reading }
    or (is_counted(state, line)
      and state.weighings.row((reading.scale, reading.number))?.upload_id == upload_id)
}

// Whether it's a plausible reading whose scale has had nothing counted under that number.
spec fn is_new(state: State, line: Line) -> Bool {
  line.content is :reading(reading) and state.weighings.row((reading.scale, reading.number)) is none
}

spec fn has_key(line: Line, key: ReadingKey) -> Bool {
  line.content is :reading(reading) and reading.scale == key.0 and reading.number == key.1
}

spec fn weighings_come_from(before: State, after: State, upload_id: Str, lines: [Line]) -> Bool {
  every key: ReadingKey {
    if after.weighings.row(key) != before.weighings.row(key) {
      before.weighings.row(key) is none
        and after.weighings.row(key)?.upload_id == upload_id
        and any at, line in lines {
          has_key(line, key)
            and is_counted(after, line)
            and every earlier in lines[..at] { not has_key(earlier, key) }
        }
    }
  }
}

spec fn rejections_come_from(before: State, after: State, upload_id: Str, lines: [Line]) -> Bool {
  every key: LineKey {
    if after.rejections.row(key) != before.rejections.row(key) {
      key.0 == upload_id and after.rejections.row(key) is some(rejection) and any line in lines {
        line.number == key.1 and is_rejected_as(after, line, rejection)
      }
    }
  }
}

spec fn is_rejected_as(state: State, line: Line, rejection: Rejection) -> Bool {
  rejection.text == line.text and match line.content {
    :rejected(reason) => rejection.reason == reason
    :reading(_) =>
      rejection.reason == :number_taken and not is_new(state, line) and not is_counted(state, line)
  }
}

type Outcome = new(Reading) | repeat | rejected(scale_log.RejectionReason)

fn outcome_of(state: State, line: Line) -> Outcome {
  match line.content {
    :rejected(reason) => :rejected(reason)
    :reading(reading) => {
      earlier = state.weighings.get((reading.scale, reading.number)) else return :new(reading)

      // If they differ, the scale's counter may have been reset, which someone has to look into.
      is_same = earlier.category == reading.category and earlier.mass == reading.mass
      if is_same { :repeat } else { :rejected(:number_taken) }
    }
  }
}

fn add_weighing(edit state: State, upload_id: Str, reading: Reading) {
  Reading { scale, number, category, mass } = reading
  state.samples.put(category.name, state.sample(category).adding(mass))
  state.weighings.insert((scale, number), Weighing { category, mass, upload_id })
}
