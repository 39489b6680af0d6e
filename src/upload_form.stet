// Checks the form that a log is sent with.
import error
import multipart
import ./state { RouteType, Season, Station }

const max_log_bytes = 4 << 20
const max_file_name_bytes = 255

// This has room for the fields and each part's headers.
pub const max_form_bytes = max_log_bytes + 65_536

pub data UploadForm {
  station: Station,
  season: Season,
  route_type: RouteType,
  file_name: Str,
  log: [u8],
}

// Fails with 400 or 413, for the form's first fault.
pub fn check(form: multipart.Form) -> UploadForm {
  claim if succeeds { form.files is [file] and result.log == file.content }
  claim if succeeds { has_only_known_fields(form) }

  station = Station.of(field(form, "station").upper_ascii())
    else fail error.bad_request("station must be an airport's code of 3 or 4 characters")
  season = Season.from_name(field(form, "season"))
    else fail error.bad_request("season must be summer or winter")
  route_type = RouteType.from_name(field(form, "route_type")) else fail error.bad_request(
    "route_type must be domestic, regional, intercontinental or charter"
  )

  // A second log, as a file or as text, would otherwise be ignored, and its readings lost.
  if form.files.size > 1 { fail error.bad_request("send one log at a time") }
  log = form.file("log") else fail error.bad_request("log must be a file")
  if form.fields.all.any(((name, _)) => name is not "station" | "season" | "route_type") {
    fail error.bad_request("send one log, with no fields but station, season and route_type")
  }

  if log.content.size > max_log_bytes {
    fail error.new(413, "a log may have 4 MiB, so split this one", code: "too_large")
  }

  file_name = log.header.client_file_name.first_bytes(max_file_name_bytes)
  UploadForm { station, season, route_type, file_name, log: log.content }
}

pub spec fn has_only_known_fields(form: multipart.Form) -> Bool {
  every (name, _) in form.fields.all {
    name == "station" or name == "season" or name == "route_type"
  }
}

// A field that's left out is as wrong as a blank one, and gets the same message.
fn field(form: multipart.Form, name: Str) -> Text { (form.fields.get(name) else "").trim() }
