// The replies to a log that's refused whole.
import error
import json { Json }
import server/http { Response }
import ./look_alikes { LookAlikes }
import ./scale_log { BadLog }

pub fn unreadable(problem: BadLog) -> Response {
  match problem {
    :no_header => bad_log(
      "the log's first line must name the columns scale, reading, category and mass_kg, once each"
    )
    :other_header(line) =>
      bad_log("line {line} seems to hold another log's header, so send each log by itself")
    :too_many_readings => fail error.new(
      413,
      "a log may have {scale_log.max_readings} readings, so split this one",
      code: "too_many_readings",
    )
  }
}

pub fn look_alike(names: LookAlikes) -> Response {
  bad_log(
    "scale {names.name} looks like scale {names.other}, so restore its name, or choose another if "
      + "it's a different scale"
  )
}

data BadLogReply is Json { error: Text, message: Text }

// This is a response because an error's message can't have text from the log in it.
fn bad_log(message: Str) -> Response {
  claim result.status == 400

  http.json(400, json.encode(BadLogReply { error: "bad_log", message }))
}
