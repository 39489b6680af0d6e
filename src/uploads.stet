// The route that takes a scale's log, and counts it toward the survey.
import error
import multipart
import server/http { Created, Reply, Request, Response, SignedIn }
import server/saved_state { Tx }
import server/verbs { Verbs }
import ./counting
import ./log_refusals
import ./look_alikes
import ./sample { SampleFull }
import ./scale_log { BadLog, Line }
import ./state { database, Source, State, Upload }
import ./turns
import ./upload_form { UploadForm }
import ./upload_list { summary_of, UploadSummary }

pub fn add_routes(edit router: http.Router<Text>) {
  router.with(http.Options { max_body: upload_form.max_form_bytes, cpu: 2s }, group => {
    group.write("POST /uploads", add)
  })
}

fn add(lead: SignedIn<Text>, request: Request, form: multipart.Form) -> Response {
  // What's counted is the whole of the form's only file, as `parse_log` reads it.
  claim before parse_log(content) { form.files is [file] and content == file.content }
  claim before counting.count_lines(_, _, counted) {
    any parse_log(_) returned :lines(read_lines) { read_lines == counted }
  }

  // Nothing that was sent is ignored: an upload that succeeds had one file, and no unknown field.
  claim if succeeds {
    form.files.size == 1 and upload_form.has_only_known_fields(form)
  }

  sent = upload_form.check(form)
  lines = match take request.compute(() => parse_log(sent.log)) {
    :lines(parsed) => parsed
    :unreadable(problem) => return log_refusals.unreadable(problem)
  }

  turns.wait_for_withdrawals()
  database.write(request, lead, (state, tx) => {
    if look_alikes.find(state, lines) is some(names) { return log_refusals.look_alike(names) }
    Created(count_and_record(edit state, edit tx, sent, lines)).respond()
  })
}

// `request.compute` can't pass on a `BadLog` as a failure, so it comes back as a case.
type ParsedLog = lines(List<Line>) | unreadable(BadLog)

// A byte that isn't UTF-8 spoils at most its own line.
fn parse_log(log: [u8]) -> ParsedLog {
  claim before scale_log.parse(text) { text == log.utf8_lossy() }
  claim if result is :lines(lines) { last scale_log.parse returned parsed and lines == parsed }

  lines = scale_log.parse(log.utf8_lossy()) catch problem { return :unreadable(problem) }
  :lines(lines)
}

fn count_and_record(
  edit state: State,
  edit tx: Tx,
  sent: UploadForm,
  lines: [Line],
) -> UploadSummary {
  id = tx.new_id()
  tally = counting.count_lines(edit state, id, lines) catch SampleFull(_) { fail survey_full() }

  UploadForm { station, season, route_type, file_name, .. } = sent
  source = Source { lead: tx.user_id, at: tx.now, station, season, route_type }
  upload = Upload { source, file_name, tally }
  state.uploads.insert(id, upload)
  summary_of(id, upload)
}

pub fn survey_full() -> error.Error {
  error.conflict("a category has as many weighings as it can hold", code: "survey_full")
}
