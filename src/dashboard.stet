// The pages for people: the dashboard, and each upload's report.
import markup
import time
import server/http { Anyone, Request, Response }
import server/page
import server/updates
import server/verbs { Verbs }
import ./adult_mass { Percent }
import ./results { AdultFigures, CategoryFigures }
import ./sample { MeanKg }
import ./standard_mass { Verdict }
import ./state { database, RouteType, Season, Subtotal }
import ./upload_list { Listing, PageStart, UploadSummary, WithdrawalSummary }
import ./upload_report { RejectedLine, Report }

const javascript: Literal = "text/javascript; charset=utf-8"
const style: Html = embed "style.html"

// Each page loads this from an address of its own.
const script: Literal = embed "pages.js"

// The percentage of men on most flights, and on charters.
const usual_mixes: List<Percent> = [80, 50]

pub fn add_routes(edit router: http.Router<Text>) {
  router.read("GET /", show_dashboard)
  router.read("GET /reports/:id", show_report)
  router.read("GET /dashboard.js", (_: Anyone) => http.asset(javascript, script))
  router.read("GET /report.js", (_: Anyone) => http.asset(javascript, script))
  router.stream("GET /events", watch)
}

// Only uploads and withdrawals change a figure, and neither is ever removed, so their number marks
// every change.
fn watch(_: Anyone, edit out: http.Stream, request: Request) {
  updates.notify_on_change(request, "", edit out, () => {
    state = database.state()
    some(state.uploads.size() + state.withdrawal_count)
  })
}

fn show_dashboard(_: Anyone, request: Request, start: PageStart) -> Response {
  (figures, adults, listing) = database.read(request, state => {
    mixes = usual_mixes.map(male_percent => results.adult_figures(state, male_percent))
    (results.all_figures(state), mixes, upload_list.listing(state, start.from))
  })

  respond(
    "Passenger weight survey",
    """
      {upload_form()}
      <p id="notice" class="refused" role="status"></p>
      <div id="live">{figures_section(figures)}{adults_section(adults)}{uploads_section(listing)}</div>
      <script type="module" src="/dashboard.js"></script>
      """,
  )
}

fn show_report(_: Anyone, request: Request, id: Str, start: PageStart) -> Response {
  report = database.read(request, state => upload_report.report(state, id, start.from))
  respond(
    "Report on {report.upload.file_name}",
    """
      <p><a href="/">Back to the dashboard</a></p>
      <p id="outcome" role="status"></p>
      <div id="report">{report_section(report)}</div>
      """,
  )
}

fn respond(title: Str, body: Html) -> Response {
  page.html(200, """
    <!doctype html>
    <html lang="en">
    <head>
    <meta charset="utf-8">
    <meta name="viewport" content="width=device-width, initial-scale=1">
    <title>{title}</title>
    {style}
    </head>
    <body><h1>{title}</h1>{body}</body>
    </html>
    """)
}

// The script sends this form, since the token goes in a header. That's why its input has no name.
fn upload_form() -> Html {
  """
    <form id="upload" method="post" action="/uploads" enctype="multipart/form-data">
    <label>Scale log <input type="file" name="log" required></label>
    <label>Station <input name="station" size="5" minlength="3" maxlength="4" required></label>
    <label>Season <select name="season" required>{options(Season.all.map(it => it.name))}</select></label>
    <label>Route type
    <select name="route_type" required>{options(RouteType.all.map(it => it.name))}</select></label>
    <label>Your token <input type="password" id="token" required></label>
    <button>Upload</button>
    </form>
    <p id="outcome" role="status"></p>
    <noscript><p>Uploading and live updates need JavaScript.</p></noscript>
    """
}

// Nothing is chosen at first, so that a lead can't send a default by oversight.
fn options(values: [Str]) -> Html {
  var all: Html = `<option value="">Choose…</option>`
  for value in values { all.add("<option>{value}</option>") }
  all
}

fn figures_section(all: [CategoryFigures]) -> Html {
  """
    <h2>Standard masses</h2>
    <table>
    <tr><th>Category</th><th class="number">Weighings</th><th class="number">Mean</th>
    <th>Progress</th><th>Standard mass</th></tr>
    {all.map(figures => figures_row(figures))}
    </table>
    <p>A mass is published once its sample gives 1% error at 95% confidence. The size that takes is
    worked out again at each upload and withdrawal. <a href="/categories.csv">Download as CSV</a></p>
    """
}

fn figures_row(figures: CategoryFigures) -> Html {
  CategoryFigures { category: kind, count, mean_kg, required, verdict } = figures
  """
    <tr><th>{kind.title}</th><td class="number">{count.with_commas()}</td>
    <td class="number">{mean_text(mean_kg)}</td>
    <td><progress value="{count}" max="{required}"></progress>
    {count.with_commas()} of {required.with_commas()}</td>{verdict_cell(verdict)}</tr>
    """
}

fn adults_section(mixes: [AdultFigures]) -> Html {
  """
    <table>
    <tr><th>Mix</th><th class="number">Mean</th><th>Standard mass</th></tr>
    {mixes.map(figures => adults_row(figures))}
    </table>
    <p>A mix's mass is published once both the men's and the women's are.</p>
    """
}

fn adults_row(figures: AdultFigures) -> Html {
  AdultFigures { male_percent, mean_kg, verdict } = figures
  """
    <tr><th>All adults, {male_percent}% men</th>
    <td class="number">{mean_text(mean_kg)}</td>{verdict_cell(verdict)}</tr>
    """
}

fn verdict_cell(verdict: Verdict) -> Html {
  match verdict {
    :published(kg) => "<td class='published'>{kg} kg</td>"
    :refused(more) => "<td class='refused'>Refused: {more.with_commas()} more needed</td>"
  }
}

fn mean_text(mean: MeanKg?) -> Text {
  if mean is some(kg) { "{kg} kg" } else { "–" }
}

fn uploads_section(listing: Listing) -> Html {
  if listing.uploads.is_empty() { return "<h2>Uploads</h2><p>There are none yet.</p>" }
  older: Html = if listing.next is some(next) {
    "<p><a href='/?from={next}'>Older uploads</a></p>"
  } else {
    ""
  }

  "<h2>Uploads</h2>{uploads_table(listing.uploads)}{older}"
}

fn uploads_table(all: [UploadSummary]) -> Html {
  """
    <table>
    <tr><th>Log</th><th>Uploaded</th><th>Station</th><th>Season</th><th>Route type</th>
    <th class="number">Counted</th><th class="number">Repeated</th><th class="number">Rejected</th></tr>
    {all.map(upload => upload_row(upload))}
    </table>
    """
}

fn upload_row(upload: UploadSummary) -> Html {
  rejected: Html = if upload.rejected == 0 {
    "0"
  } else {
    "<a class='refused' href='/reports/{upload.id}'>{upload.rejected.with_commas()} rejected</a>"
  }

  mark: Html = if upload.withdrawn is some(withdrawn) { withdrawn_mark(withdrawn) } else { "" }
  """
    <tr><td><code>{upload.file_name}</code> <a href="/reports/{upload.id}">Details</a>{mark}</td>
    <td>{time.date(upload.uploaded_at)} by {upload.uploaded_by}</td>
    <td>{upload.station}</td><td>{upload.season.name}</td><td>{upload.route_type.name}</td>
    <td class="number">{upload.counted.with_commas()}</td>
    <td class="number">{upload.repeated.with_commas()}</td><td class="number">{rejected}</td></tr>
    """
}

fn withdrawn_mark(withdrawn: WithdrawalSummary) -> Html {
  WithdrawalSummary { by, at, reason } = withdrawn
  clock = time.time_of_day(at)
  when = "{time.date(at)} at {clock.hour.zero_pad(2)}:{clock.minute.zero_pad(2)} UTC"
  "<p class='withdrawn'><strong>Withdrawn</strong> by {by} on {when}: {reason}</p>"
}

fn report_section(report: Report) -> Html {
  form_or_caveat: Html = if report.upload.withdrawn is none {
    withdrawal_form(report.upload.id)
  } else {
    "<p class='refused'>This upload no longer counts. It's shown as it was just before it was withdrawn.</p>"
  }

  more: Html = if report.next is some(next) {
    "<p><a href='/reports/{report.upload.id}?from={next}'>More rejected lines</a></p>"
  } else {
    ""
  }

  """
    {uploads_table([report.upload])}
    {form_or_caveat}
    <h2>Counted under this upload</h2>
    <table>
    <tr><th>Category</th><th class="number">Weighings</th><th class="number">Mean</th></tr>
    {report.categories.map(subtotal => subtotal_row(subtotal))}
    </table>
    <h2>Rejected lines</h2>
    <table>
    <tr><th class="number">Line</th><th>Text</th><th>Why</th></tr>
    {report.rejections.map(rejected => rejected_row(rejected))}
    </table>
    {more}
    """
}

// The script sends this form, as JSON and with the token in a header.
fn withdrawal_form(id: Str) -> Html {
  """
    <form id="withdraw" method="post" action="/uploads/{id}/withdrawal">
    <label>Reason for withdrawing <input id="reason" size="40" required></label>
    <label>Your token <input type="password" id="token" required></label>
    <button>Withdraw this upload</button>
    </form>
    <noscript><p>Withdrawing needs JavaScript.</p></noscript>
    <script type="module" src="/report.js"></script>
    """
}

fn subtotal_row(subtotal: Subtotal) -> Html {
  """
    <tr><th>{subtotal.category.title}</th><td class="number">{subtotal.count.with_commas()}</td>
    <td class="number">{mean_text(subtotal.mean_kg)}</td></tr>
    """
}

fn rejected_row(rejected: RejectedLine) -> Html {
  """
    <tr><td class="number">{rejected.line}</td><td><code>{rejected.text}</code></td>
    <td>{rejected.explanation}</td></tr>
    """
}
