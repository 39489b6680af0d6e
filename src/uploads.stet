// The route that takes a scale's log.
import error
import json { Json }
import multipart
import server/http { Created, Reply, Request, Response, SignedIn }
import server/verbs { Verbs }
import ./counting
import ./look_alikes { LookAlikes }
import ./sample { SampleFull }
import ./scale_log { Line }
import ./state { database, Source, Upload }
import ./turns
import ./upload_form { UploadForm }
import ./upload_list { summary_of }

pub fn add_routes(edit router: http.Router<Text>) {
  router.with(http.Options { max_body: upload_form.max_form_bytes, cpu: 2s }, group => {
    group.write("POST /uploads", add)
  })
}

fn add(lead: SignedIn<Text>, request: Request, form: multipart.Form) -> Response {
  // What's counted is the whole of the form's only file, as `lines_of` reads it.
  claim before lines_of(content) { form.files is [sent] and content == sent.content }
  claim before counting.count_lines(_, _, counted) {
    any lines_of(_) returned read_lines { read_lines == counted }
  }

  // Nothing that was sent is ignored: an upload that succeeds had one file, and no unknown field.
  claim if succeeds {
    form.files.size == 1 and upload_form.has_only_known_fields(form)
  }

  UploadForm { station, season, route_type, file_name, log } = upload_form.check(form)
  lines = request.compute(() => lines_of(log))

  turns.wait_for_withdrawals()
  database.write(request, lead, (state, tx) => {
    if look_alikes.find(state, lines) is some(names) { return look_alike_refusal(names) }

    id = tx.new_id()
    tally = counting.count_lines(edit state, id, lines) catch SampleFull(_) { fail survey_full() }

    source = Source { lead: tx.user_id, at: tx.now, station, season, route_type }
    upload = Upload { source, file_name, tally }
    state.uploads.insert(id, upload)
    Created(summary_of(id, upload)).respond()
  })
}

data BadLogReply is Json { error: Text, message: Text }

// This is a response because an error's message can't have text from the log in it.
fn look_alike_refusal(names: LookAlikes) -> Response {
  message = "scale {names.name} looks like scale {names.other}, so restore its name, or choose "
    + "another if it's a different scale"
  http.json(400, json.encode(BadLogReply { error: "bad_log", message }))
}

pub fn survey_full() -> error.Error {
  error.conflict("a category has as many weighings as it can hold", code: "survey_full")
}

// A byte that isn't UTF-8 spoils at most its own line.
fn lines_of(log: [u8]) -> List<Line> {
  claim before scale_log.parse(text) { text == log.utf8_lossy() }
  claim if succeeds { last scale_log.parse returned lines and result == lines }

  scale_log.parse(log.utf8_lossy()) catch problem {
    fail match problem {
      :no_header => error.bad_request(
        "the log's first line must name the columns scale, reading, category and mass_kg, once each",
        code: "bad_log",
      )
      :other_header(line) => error.bad_request(
        "line {line} seems to hold another log's header, so send each log by itself",
        code: "bad_log",
      )
      :too_many_readings => error.new(
        413,
        "a log may have {scale_log.max_readings} readings, so split this one",
        code: "too_many_readings",
      )
    }
  }
}
