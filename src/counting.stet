// Counts a log's readings toward the survey.
import ./scale_log { Line, Reading }
import ./state { Rejection, State, Tally, Weighing }

// Adds each line to its category's sample or lists it as rejected, unless it was counted before.
// A rejected line doesn't use up its reading's number, so a corrected log can still be counted.
pub fn count_lines(edit state: State, upload_id: Str, lines: [Line]) -> Tally {
  claim if succeeds {
    result.counted + result.repeated + result.rejected == lines.size
  }

  // No reading is dropped unseen.
  claim if succeeds {
    every line in lines { is_counted(state, line) or is_listed(state, upload_id, line) }
  }

  // Once a log has been counted it has nothing new, and a log with nothing new moves no figure.
  claim if succeeds {
    every line in lines { not is_new(state, line) }
  }

  claim if succeeds and every line in lines { not is_new(old state, line) } {
    result.counted == 0 and identical(state.samples, old state.samples)
  }

  var tally = Tally {}
  for at, line in lines {
    invariant tally.counted + tally.repeated + tally.rejected == at
    invariant every done in lines[..at] {
      (is_counted(state, done) or is_listed(state, upload_id, done)) and not is_new(state, done)
    }

    invariant if every each_line in lines { not is_new(old state, each_line) } {
      tally.counted == 0
        and identical(state.samples, old state.samples)
        and identical(state.weighings, old state.weighings)
    }

    match outcome_of(state, line) {
      :new(reading) => {
        add_weighing(edit state, upload_id, reading)
        tally.counted += 1
      }
      :repeat => tally.repeated += 1
      :rejected(reason) => {
        state.rejections.insert((upload_id, line.number), Rejection { text: line.text, reason })
        tally.rejected += 1
      }
    }
  }

  tally
}

spec fn is_counted(state: State, line: Line) -> Bool {
  line.content is :reading(reading)
    and state.weighings.row((reading.scale, reading.number)) is some(weighing)
    and weighing.category == reading.category
    and weighing.mass == reading.mass
}

spec fn is_listed(state: State, upload_id: Str, line: Line) -> Bool {
  state.rejections.row((upload_id, line.number)) is some(rejection) and rejection.text == line.text
}

// Whether it's a plausible reading whose scale has had nothing counted under that number.
spec fn is_new(state: State, line: Line) -> Bool {
  line.content is :reading(reading) and state.weighings.row((reading.scale, reading.number)) is none
}

type Outcome = new(Reading) | repeat | rejected(scale_log.Reason)

fn outcome_of(state: State, line: Line) -> Outcome {
  match line.content {
    :rejected(reason) => :rejected(reason)
    :reading(reading) => {
      earlier = state.weighings.get((reading.scale, reading.number)) else return :new(reading)

      // If they differ, the scale's counter may have been reset, which someone has to look into.
      is_same = earlier.category == reading.category and earlier.mass == reading.mass
      if is_same { :repeat } else { :rejected(:number_taken) }
    }
  }
}

fn add_weighing(edit state: State, upload_id: Str, reading: Reading) {
  Reading { scale, number, category, mass } = reading
  state.samples.put(category.name, state.sample(category).adding(mass))
  state.weighings.insert((scale, number), Weighing { category, mass, upload_id })
}
