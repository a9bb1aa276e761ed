// The mail that tells someone that they've been asked for a review.
import error
import json { Json }
import smtp
import server/backend { Tx }
import server/jobs
import server/mail
import ./mail_settings
import ./requests
import ./state { Paper, database }

// A job has only ids, so that each try sees whether the review is still wanted.
data Notice { paper_id: Text, reviewer_id: Text }

Notice is Json { is_saved = true }

data Notices {}

Notices is jobs.Queue {
  name = "review_requests"
  Value = Notice
}

pub fn queue(edit tx: Tx, paper_id: Str, reviewer_id: Str) {
  Notices {}.add(edit tx, reviewer_id, Notice { paper_id, reviewer_id })
}

// Sends the notices until the server stops. account_mail logs what's wrong with the settings.
pub fn send_notices() {
  (mailer, site_url) = (mail_settings.mailer(), mail_settings.site_url()) catch _ { return }
  Notices {}.run_calls(database, :one_peer, job => send(mailer, site_url, job.value))
}

// If this fails, it's called again later.
fn send(mailer: mail_settings.Mailer, site_url: Href, notice: Notice) {
  db = database.state()
  paper = db.papers.get(notice.paper_id) else return
  if not requests.is_awaited(db, notice.paper_id, paper, notice.reviewer_id) { return }
  account = database.members().get(notice.reviewer_id) else return
  address = smtp.Address.parse_international(account.name)
    else fail jobs.give_up(error.other("bad address"))
  message = smtp.Mail {
    sender: smtp.Mailbox { name: "", address: mailer.sender },
    to: [smtp.Mailbox { name: "", address }],
    subject: "You've been asked for a practice review",
    text: notice_text(paper, "{site_url}/papers/{notice.paper_id}"),
  }

  with mail.Transport = mailer.relay { jobs.require_sent(mail.try_send("", message)) }
}

fn notice_text(paper: Paper, link: Href) -> Text {
  deadline = paper.details.reviews_due.map(day => " by {day}") else ""
  "Your group leader asks you to review this paper{deadline}:\n\n{paper.details.title}\n{link}\n\nIf you can't, please decline there, so that someone else can be asked.\n"
}
