// The route that lists the uploads, and the summary that every route gives of one.
import json { Json }
import server/http { Anyone, Request }
import server/verbs { Verbs }
import ./state { database, RouteType, Season, State, Upload }

const uploads_per_page = 50

pub fn add_routes(edit router: http.Router<Text>) { router.read("GET /uploads", list) }

// What a reader is shown of a saved `Withdrawal`.
pub data WithdrawalSummary { by: Text, at: Moment, reason: Text }

// What a reader is shown of a saved `Upload`.
pub data UploadSummary {
  id: Text,
  file_name: Text,
  uploaded_by: Text,
  uploaded_at: Moment,
  station: Text,
  season: Season,
  route_type: RouteType,
  counted: Int,
  repeated: Int,
  rejected: Int,
  withdrawn: WithdrawalSummary?,
}

pub UploadSummary is Json { writes_null = true }

pub fn summary_of(id: Str, upload: Upload) -> UploadSummary {
  Upload { source, file_name, tally, .. } = upload
  UploadSummary {
    id,
    file_name,
    uploaded_by: source.lead,
    uploaded_at: source.at,
    station: source.station,
    season: source.season,
    route_type: source.route_type,
    counted: tally.counted,
    repeated: tally.repeated,
    rejected: tally.rejected,
    withdrawn: upload.withdrawal.map(it => WithdrawalSummary {
      by: it.by,
      at: it.at,
      reason: it.reason,
    }),
  }
}

// `from` is the `next` of the page before.
pub data PageStart is http.Query { from: Text = "" }

pub data Listing { uploads: List<UploadSummary>, next: Text? }
pub Listing is Json { writes_null = true }

// Newest first.
pub fn listing(state: State, from: Str) -> Listing {
  page = state.uploads.all()
    .reversed()
    .page(from, uploads_per_page, (id, upload) => { some(summary_of(id, upload)) })

  Listing { uploads: page.items, next: page.next }
}

fn list(_: Anyone, request: Request, start: PageStart) -> Listing {
  database.read(request, state => listing(state, start.from))
}
