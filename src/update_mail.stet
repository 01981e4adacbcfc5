// Sends each update by email too, since an interpreter doesn't sit watching the calendar.
//
// A queue tries its jobs in any order, so each person has at most one job, for the oldest update
// that hasn't been mailed. The change that ends that job adds the one for their next update.
import error
import json { Json }
import logging
import messages
import smtp
import server/backend { Tx }
import server/jobs
import server/mail
import ../share/news { News }
import ./earlier_mail
import ./mail_settings
import ./mail_settings { Mailer }
import ./state { database, State }

const tried_for = 72h

pub data Letter { person: Text, update_id: Text }

Letter is Json { is_saved = true }

pub data Letters {}

pub Letters is jobs.Queue {
  name = "update_mail"
  Value = Letter
}

// Call this for each new update. If earlier mail is waiting, `add_next` will come to it. That mail
// is tried again at once, or urgent news would sit out its wait even though the relay is back.
pub fn add(edit tx: Tx, person: Str, update_id: Str) {
  if Letters {}.count_for(tx, person) > 0 { return Letters {}.retry_now_for(edit tx, person) }
  Letters {}.add(edit tx, person, Letter { person, update_id })
}

fn add_next(db: State, edit tx: Tx, done: Letter) {
  person = done.person
  later = db.updates.all().under(person).after((person, done.update_id))
  for (_, update_id) in later.limit(1).keys() {
    Letters {}.add(edit tx, person, Letter { person, update_id })
  }
}

// Runs until the server stops. account_mail.stet logs what's wrong with the settings.
pub fn send_all() {
  (mailer, site_url) = (mail_settings.mailer(), mail_settings.site_url()) catch _ { return }
  earlier_mail.line_up_waiting()  // in case the store couldn't save as the server started
  Letters {}.run(
    database,
    :one_peer,
    job => send(mailer, site_url, job),
    (db, tx, letter, _) => add_next(db, edit tx, letter),
    options: jobs.Options { give_up: :not_ever },
  )
}

// If this fails, it's called again later. Someone who has left by then is sent nothing.
fn send(mailer: Mailer, site_url: Href, job: jobs.Job<Letter>) {
  Letter { person, update_id } = job.value
  update = database.state().updates.get((person, update_id)) else return
  member = database.members().get(person) else return
  if member.disabled { return }

  address = smtp.Address.parse_international(member.name)
    else return give_up(job, error.other("bad address"))
  message = smtp.Mail {
    sender: smtp.Mailbox { name: "Working Week", address: mailer.sender },
    to: [smtp.Mailbox { name: "", address }],
    subject: update.news.headline(),
    text: text_of(update.news, site_url),
  }

  verdict = mail.try_send_smtp(mailer.relay, job.idempotency_key, message)
  jobs.require_sent(verdict) catch e {
    is_hopeless = verdict is :give_up(_, _) or Clock.now() >= job.added_at + tried_for
    if is_hopeless { give_up(job, e) } else { fail e }
  }
}

// The job then ends as if it had worked. If the queue gave it up, nothing would add the next.
fn give_up(job: jobs.Job<Letter>, reason: error.Error) {
  logging.error("gave up on the mail for update {job.value.update_id}: {reason}")
}

fn text_of(news: News, site_url: Href) -> Text {
  link: Href = if news.date() is some(date) {
    "{site_url}/?date={date}"
  } else {
    "{site_url}/terms"
  }

  with Intl = messages.English {} { "{news.detail()}\n\n{link}\n" }
}
