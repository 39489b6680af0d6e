// The route that says what became of one upload's readings.
import error
import json { Json }
import server/http { Anyone, Request }
import server/verbs { Verbs }
import ./scale_log { RejectionReason }
import ./state { database, State, Subtotal }
import ./upload_list { PageStart, summary_of, UploadSummary }

const rejections_per_page = 500

pub fn add_routes(edit router: http.Router<Text>) { router.read("GET /uploads/:id", show) }

pub data RejectedLine { line: Int, text: Text, reason: RejectionReason, explanation: Text }

pub data Report {
  upload: UploadSummary,
  categories: List<Subtotal>,
  rejections: List<RejectedLine>,
  next: Text?,
}

pub Report is Json { writes_null = true }

// An upload, with its means and a page of its rejected lines. Fails with 404 if there's none.
pub fn report(state: State, id: Str, from: Str) -> Report {
  upload = error.found(state.uploads.get(id))
  page = state.rejections.all()
    .under(id)
    .page(from, rejections_per_page, ((_, line), rejection) => {
      reason = rejection.reason
      some(RejectedLine { line, text: rejection.text, reason, explanation: reason.explanation })
    })

  Report {
    upload: summary_of(id, upload),
    categories: state.subtotals(id),
    rejections: page.items,
    next: page.next,
  }
}

fn show(_: Anyone, request: Request, id: Str, start: PageStart) -> Report {
  database.read(request, state => report(state, id, start.from))
}
