// The route that takes a scale's log.
import error
import json { Json }
import multipart
import server/http { Anyone, Created, Reply, Request, Response, SignedIn }
import server/verbs { Verbs }
import ./counting
import ./look_alikes { LookAlikes }
import ./sample { SampleFull }
import ./scale_log { Line, RejectionReason }
import ./state {
  database, RouteType, Season, Subtotal, Source, State, Station, Upload, WithdrawalReason,
}
import ./turns
import ./upload_list { summary_of, UploadSummary }

const max_log_bytes = 4 << 20
const max_form_bytes = max_log_bytes + 65_536  // with room for the fields and each part's headers
const max_file_name_bytes = 255

pub fn add_routes(edit router: http.Router<Text>) {
  router.with(http.Options { max_body: max_form_bytes, cpu: 2s }, group => {
    group.write("POST /uploads", add)
  })
}

fn add(lead: SignedIn<Text>, request: Request, form: multipart.Form) -> Response {
  // What's counted is the whole of the form's only file, as `lines_of` reads it.
  claim before lines_of(content) { form.files is [sent] and content == sent.content }
  claim before counting.count_lines(_, _, counted) {
    any lines_of(_) returned read_lines { read_lines == counted }
  }

  // Nothing that was sent is ignored: an upload that succeeds had one file, and no unknown field.
  claim if succeeds {
    form.files.size == 1 and every (name, _) in form.fields.all {
      name == "station" or name == "season" or name == "route_type"
    }
  }

  station = Station.of(field(form, "station").upper_ascii())
    else fail error.bad_request("station must be an airport's code of 3 or 4 characters")
  season = Season.from_name(field(form, "season"))
    else fail error.bad_request("season must be summer or winter")
  route_type = RouteType.from_name(field(form, "route_type")) else fail error.bad_request(
    "route_type must be domestic, regional, intercontinental or charter"
  )

  // A second log, as a file or as text, would otherwise be ignored, and its readings lost.
  if form.files.size > 1 { fail error.bad_request("send one log at a time") }
  log = form.file("log") else fail error.bad_request("log must be a file")
  if form.fields.all.any(((name, _)) => name is not "station" | "season" | "route_type") {
    fail error.bad_request("send one log, with no fields but station, season and route_type")
  }

  if log.content.size > max_log_bytes {
    fail error.new(413, "a log may have 4 MiB, so split this one", code: "too_large")
  }

  file_name = log.header.client_file_name.first_bytes(max_file_name_bytes)
  lines = request.compute(() => lines_of(log.content))

  turns.wait_for_withdrawals()
  database.write(request, lead, (state, tx) => {
    if look_alikes.find(state, lines) is some(names) { return look_alike_refusal(names) }

    id = tx.new_id()
    tally = counting.count_lines(edit state, id, lines) catch SampleFull(_) { fail survey_full() }

    source = Source { lead: tx.user_id, at: tx.now, station, season, route_type }
    upload = Upload { source, file_name, tally }
    state.uploads.insert(id, upload)
    Created(summary_of(id, upload)).respond()
  })
}

data BadLogReply is Json { error: Text, message: Text }

// This is a response because an error's message can't have text from the log in it.
fn look_alike_refusal(names: LookAlikes) -> Response {
  message = "scale {names.name} looks like scale {names.other}, so restore its name, or choose "
    + "another if it's a different scale"
  http.json(400, json.encode(BadLogReply { error: "bad_log", message }))
}

pub fn survey_full() -> error.Error {
  error.conflict("a category has as many weighings as it can hold", code: "survey_full")
}

// A field that's left out is as wrong as a blank one, and gets the same message.
fn field(form: multipart.Form, name: Str) -> Text { (form.fields.get(name) else "").trim() }

// A byte that isn't UTF-8 spoils at most its own line.
fn lines_of(log: [u8]) -> List<Line> {
  claim before scale_log.parse(text) { text == log.utf8_lossy() }
  claim if succeeds { last scale_log.parse returned lines and result == lines }

  scale_log.parse(log.utf8_lossy()) catch problem {
    fail match problem {
      :no_header => error.bad_request(
        "the log's first line must name the columns scale, reading, category and mass_kg, once each",
        code: "bad_log",
      )
      :other_header(line) => error.bad_request(
        "line {line} seems to hold another log's header, so send each log by itself",
        code: "bad_log",
      )
      :too_many_readings => error.new(
        413,
        "a log may have {scale_log.max_readings} readings, so split this one",
        code: "too_many_readings",
      )
    }
  }
}
