// Sends each update by email too, since an interpreter doesn't sit watching the calendar.
import error
import json { Json }
import messages
import smtp
import server/backend { Tx }
import server/jobs
import server/mail
import ../share/news { News }
import ./mail_settings
import ./mail_settings { Mailer }
import ./state { database }

data Letter { person: Text, update_id: Text }

Letter is Json { is_saved = true }

data Letters {}

Letters is jobs.Queue {
  name = "update_mail"
  Value = Letter
}

pub fn add(edit tx: Tx, person: Str, update_id: Str) {
  Letters {}.add(edit tx, person, Letter { person, update_id })
}

// Runs until the server stops. account_mail.stet logs what's wrong with the settings.
pub fn send_all() {
  (mailer, site_url) = (mail_settings.mailer(), mail_settings.site_url()) catch _ { return }
  Letters {}.run_calls(database, :one_peer, job => send(mailer, site_url, job))
}

// If this fails, it's called again later. Someone who has left by then is sent nothing.
fn send(mailer: Mailer, site_url: Href, job: jobs.Job<Letter>) {
  Letter { person, update_id } = job.value
  update = database.state().updates.get((person, update_id)) else return
  member = database.members().get(person) else return
  if member.disabled { return }

  address =
    smtp.Address.parse_international(member.name) else fail jobs.give_up(error.other("bad address"))
  message = smtp.Mail {
    sender: smtp.Mailbox { name: "Working Week", address: mailer.sender },
    to: [smtp.Mailbox { name: "", address }],
    subject: update.news.headline(),
    text: text_of(update.news, site_url),
  }

  jobs.require_sent(mail.try_send_smtp(mailer.relay, job.idempotency_key, message))
}

fn text_of(news: News, site_url: Href) -> Text {
  link: Href = if news.date() is some(date) {
    "{site_url}/?date={date}"
  } else {
    "{site_url}/terms"
  }

  with Intl = messages.English {} { "{news.detail()}\n\n{link}\n" }
}
