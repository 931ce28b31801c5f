// Mail that tells a ward's staff that there's something for them to do. It has no counts, since a
// mailbox is outside the rules about who sees what.
import error
import json { Json }
import smtp
import server/backend { Tx }
import server/jobs
import server/mail
import ./mail_settings { Mailer }
import ./rows { Recall }
import ./state { database, State }

pub type News = issued | passed | corrected | made_urgent | reopened

data Letter { user_id: Text, ward_id: Text, recall_id: Text, news: News }

News is Json { is_saved = true }
Letter is Json { is_saved = true }

data Letters {}

Letters is jobs.Queue {
  name = "ward_mail"
  Value = Letter
}

// Call this in the change that the mail is about, so that both are saved or neither is.
pub fn tell_ward(db: State, edit tx: Tx, recall_id: Str, ward_id: Str, news: News) {
  for user_id in db.postings.all_with_key(it => it.ward, ward_id).keys() {
    Letters {}.add(edit tx, ward_id, Letter { user_id, ward_id, recall_id, news })
  }
}

// Runs until the server stops. If mail isn't set up, the letters are dropped, and account_mail.stet
// has logged why.
pub fn send_letters() {
  settings = some((mail_settings.mailer(), mail_settings.site_url())) catch _ { none }
  Letters {}.run_calls(database, :one_peer, job => {
    if settings is some((mailer, site_url)) { send(mailer, site_url, job.value) }
  })
}

// If this fails, it's called again later. By then the person may have left, or the recall ended.
fn send(mailer: Mailer, site_url: Href, letter: Letter) {
  db = database.state()
  member = database.members().get(letter.user_id) else return
  recall = db.recalls.get(letter.recall_id) else return
  if db.postings.get(letter.user_id) != letter.ward_id or recall.closed_at is not none { return }

  address = smtp.Address.parse_international(member.name)
    else fail jobs.give_up(error.other("a member's address can't be mailed"))
  link: Href = "{site_url}/recalls/{letter.recall_id}"
  message = smtp.Mail {
    sender: smtp.Mailbox { name: "", address: mailer.sender },
    to: [smtp.Mailbox { name: "", address }],
    subject: subject(recall, letter.news),
    text: "{request(letter.news)}\n\n{recall.product}, batch {recall.batch}\n{link}\n",
  }

  with mail.Transport = mailer.relay { jobs.require_sent(mail.try_send("", message)) }
}

fn subject(recall: Recall, news: News) -> Text {
  kind = if recall.is_urgent { "Urgent recall" } else { "Recall" }
  "{kind}: your ward has {task(news)}"
}

table task(news: News) -> Str {
  :issued                   => "units to account for"
  :passed                   => "a transfer to answer"
  :corrected                => "a corrected batch to check"
  :made_urgent or :reopened => "work left to do"
}

table request(news: News) -> Str {
  :issued      => "Your ward was issued part of a batch that has been recalled. Please account for it."
  :passed      => "Another ward says that it passed you part of a recalled batch. Please say if it did."
  :corrected   => "The storeroom has corrected what's being recalled. Please check your counts again."
  :made_urgent => "This recall is now urgent. Please see what your ward still has to do."
  :reopened    => "This recall has been reopened. Please see what your ward still has to do."
}
