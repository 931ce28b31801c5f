// Mail that tells a ward's staff that there's something for them to do. It has no counts, since a
// mailbox is outside the rules about who sees what.
import error
import json { Json }
import smtp
import server/backend { Tx }
import server/jobs
import server/mail
import ./mail_settings { Mailer }
import ./rows { Recall }
import ./state { database, State }

pub type News = issued | passed | corrected | made_urgent | reopened | opened | asked

data Letter { user_id: Text, ward_id: Text, recall_id: Text, news: News }

News is Json { is_saved = true }
Letter is Json { is_saved = true }

data Letters {}

Letters is jobs.Queue {
  name = "ward_mail"
  Value = Letter
}

data Briefing { user_id: Text, ward_id: Text, recall_ids: List<Text> }

Briefing is Json { is_saved = true }

data Briefings {}

Briefings is jobs.Queue {
  name = "briefings"
  Value = Briefing
}

// Call this in the change that the mail is about, so that both are saved or neither is.
pub fn tell_ward(db: State, edit tx: Tx, recall_id: Str, ward_id: Str, news: News) {
  for user_id in db.postings.all_with_key(it => it.ward, ward_id).keys() {
    Letters {}.add(edit tx, ward_id, Letter { user_id, ward_id, recall_id, news })
  }
}

// Queues one mail, which names these recalls, to someone who has just been put on a ward.
pub fn brief(edit tx: Tx, user_id: Str, ward_id: Str, recall_ids: [Text]) {
  Briefings {}.add(edit tx, ward_id, Briefing { user_id, ward_id, recall_ids })
}

// This and the next run until the server stops. If mail isn't set up, what's queued is dropped, and
// account_mail.stet has logged why.
pub fn send_letters() {
  found = find_post_office()
  Letters {}.run_calls(database, :one_peer, job => {
    if found is some(office) { send_letter(office, job.value) }
  })
}

pub fn send_briefings() {
  found = find_post_office()
  Briefings {}.run_calls(database, :one_peer, job => {
    if found is some(office) { send_briefing(office, job.value) }
  })
}

data PostOffice { mailer: Mailer, site_url: Href }

fn find_post_office() -> PostOffice? {
  (mailer, site_url) = (mail_settings.mailer(), mail_settings.site_url()) catch _ { return none }
  PostOffice { mailer, site_url }
}

fn send_letter(office: PostOffice, letter: Letter) {
  Letter { user_id, ward_id, recall_id, news } = letter
  send(office, user_id, ward_id, [recall_id], task(news), request(news))
}

fn send_briefing(office: PostOffice, briefing: Briefing) {
  Briefing { user_id, ward_id, recall_ids } = briefing
  opening =
    "You've been put on a ward that has recalled stock to deal with. Please see what's left."
  send(office, user_id, ward_id, recall_ids, "work left to do", opening)
}

// If this fails, it's called again later. By then the person may have left, or a recall ended.
fn send(
  office: PostOffice,
  user_id: Str,
  ward_id: Str,
  recall_ids: [Text],
  to_do: Str,
  opening: Str,
) {
  db = database.state()
  member = database.members().get(user_id) else return
  open = recall_ids
    .filter_map(id => (copy id, try db.recalls.get(id)))
    .filter(it => it.1.closed_at is none)
  if db.postings.get(user_id) != ward_id or open.is_empty() { return }

  address = smtp.Address.parse_international(member.name)
    else fail jobs.give_up(error.other("a member's address can't be mailed"))
  kind = if open.any(it => it.1.is_urgent) { "Urgent recall" } else { "Recall" }
  listed = open.map(((id, recall)) => mention(office.site_url, id, recall)).join("\n")
  message = smtp.Mail {
    sender: smtp.Mailbox { name: "", address: office.mailer.sender },
    to: [smtp.Mailbox { name: "", address }],
    subject: "{kind}: your ward has {to_do}",
    text: "{opening}\n\n{listed}",
  }

  with mail.Transport = office.mailer.relay { jobs.require_sent(mail.try_send("", message)) }
}

fn mention(site_url: Href, id: Str, recall: Recall) -> Text {
  link: Href = "{site_url}/recalls/{id}"
  "{recall.product}, batch {recall.batch}\n{link}\n"
}

table task(news: News) -> Str {
  :issued                   => "units to account for"
  :opened                   => "a batch to look for"
  :passed                   => "a transfer to answer"
  :asked                    => "a question to answer"
  :corrected                => "a corrected batch to check"
  :made_urgent or :reopened => "work left to do"
}

table request(news: News) -> Str {
  :issued      => "Your ward was issued part of a batch that has been recalled. Please account for it."
  :opened      => "A batch has been recalled. Your ward was issued none, but please look for borrowed units."
  :passed      => "Another ward says that it passed you part of a recalled batch. Please say if it did."
  :asked       => "Another ward has found part of a recalled batch. Please say if it came from your ward."
  :corrected   => "The storeroom has corrected what's being recalled. Please check your counts again, and look for borrowed units."
  :made_urgent => "This recall is now urgent. Please see what your ward still has to do."
  :reopened    => "This recall has been reopened. Please see what your ward still has to do."
}
