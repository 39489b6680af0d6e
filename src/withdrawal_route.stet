// The route that withdraws an upload. withdrawal.stet works out what that changes.
import error
import json { Json }
import system
import unicode
import server/http { Request, Response, SignedIn }
import server/verbs { Verbs }
import ./sample { SampleFull }
import ./state { database, WithdrawalReason }
import ./turns
import ./upload_list { summary_of, UploadSummary }
import ./uploads { survey_full }
import ./withdrawal { CannotWithdraw, WeighingChanges }

pub fn add_routes(edit router: http.Router<Text>) {
  // A withdrawal is one change, and has work to do for every upload that has the same numbers.
  router.with(http.Options { time_limit: forever, memory: system.no_limit }, unlimited => {
    unlimited.any_cpu(group => group.write("POST /uploads/:id/withdrawal", withdraw))
  })
}

data WithdrawalRequest is Json { reason: Text }
data WithdrawalReply is Json { upload: UploadSummary, removed: Int, kept: Int, added: Int }

fn withdraw(lead: SignedIn<Text>, request: Request, id: Str, body: WithdrawalRequest) -> Response {
  reason = WithdrawalReason.of(unicode.trim(body.reason))
    else fail error.bad_request("reason must have 1 to 500 characters")

  turns.write_alone(() => database.write(request, lead, (state, tx) => {
    changes = withdrawal.withdraw(edit state, id, tx.user_id, tx.now, reason) catch problem {
      fail match problem {
        CannotWithdraw(:unknown_upload) => error.not_found()
        CannotWithdraw(:already_withdrawn) =>
          error.conflict("this upload was already withdrawn", code: "already_withdrawn")
        SampleFull(_) => survey_full()
      }
    }

    WeighingChanges { removed, kept, added } = changes
    upload = state.uploads.get(id) else panic("an upload is never removed")
    http.json_of(200, WithdrawalReply { upload: summary_of(id, upload), removed, kept, added })
  }))
}
