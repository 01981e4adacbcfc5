// Mends the mail queue that an earlier release left. Nothing here matters to data that this release
// began, but it has to stay for as long as that release's data has to open.
//
// That release added a job for every update, and kept those that it gave up. update_mail.stet needs
// at most one for each person, since each leads on to all of that person's later updates.
import server/backend { Tx }
import server/jobs { Queue }
import server/rules
import ./state { database }
import ./update_mail
import ./update_mail { Letters }

pub fn line_up_waiting() {
  has_given_up = database.jobs().count_given_up(Letters {}) > 0
  database.change(rules.no_caller(), (db, tx) => {
    for person in db.names.keys_in(:all) {
      if has_given_up or Letters {}.count_for(tx, person) > 1 { keep_oldest(edit tx, person) }
    }
  })
}

fn keep_oldest(edit tx: Tx, person: Str) {
  var ids = List<Text>()
  while Letters {}.first_for(tx, person) is some(job) {
    ids.push(job.value.update_id)
    Letters {}.cancel(edit tx, job)
  }

  Letters {}.remove_for(edit tx, person)
  if ids.min() is some(oldest) { update_mail.add(edit tx, person, oldest) }
}
