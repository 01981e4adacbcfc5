// What the server saves, and the rules that it follows. Rows are held in memory, and each change is
// synced to a log on disk before the reply is sent.
import time { Date }
import tzdata
import server/members
import server/saved_state
import server/store
import ../share/terms { Currency, Terms, usual_terms }
import ../share/wall_time { minute_of, WallTime }
import ./roles { Role }

// A form shows the message that follows each `where`.
pub type UserName = Text
  where not it.is_blank() and it.char_count() <= 100, "Enter a name of up to 100 characters."

pub type State {
  pub owner_id: Text = "",  // This is empty until the server has been given ADMIN_EMAIL.
  pub zone: Text? = none,
  pub currency: Currency = :usd,

  // By user id. Show these to others, and not email addresses.
  pub names: store.Table<Text, UserName> = store.Table(),

  // By the day from which they apply, so that new terms don't change what earlier days cost.
  pub terms: store.Table<Date, Terms> = store.Table(),
}

pub State is store.Tables

pub const database = saved_state.Database<State>.new()

// Users sign in with an email address that they've shown is theirs. Their session is in a cookie.
pub const store_options: saved_state.Options = saved_state.Options {
  members: members.Options { token_transport: :cookie, names: :confirmed_emails },
}

pub State is saved_state.Stored {
  keeps_members = true
  keeps_jobs = true
  staff_role = Role.owner.rank()  // So an export that takes `Staff` is only for the owner.

  // This runs after every change, whichever mutation, job or sign-up made it. If a rule is broken,
  // nothing is saved.
  fn rules(before: State, after: State, edit tx: saved_state.Tx) {
    State { owner_id, zone, currency, names, terms } = after
    is_owner = tx.role >= Role.owner.rank()

    keeps_owner = before.owner_id.is_empty() or owner_id == before.owner_id
    tx.guard_rule("the calendar never changes hands", keeps_owner)

    only_own_name = names.all_changes(before.names, (member_id, _, _) => member_id == tx.user_id)
    tx.guard_rule("only the owner can set someone else's name", is_owner or only_own_name)

    keeps_terms = terms.all_changes(before.terms, (_, _, _) => false)
      and zone == before.zone
      and currency == before.currency
    tx.guard_rule("only the owner sets the terms", is_owner or keeps_terms)

    today = after.wall_time(tx.now).date
    keeps_the_past = terms.all_changes(before.terms, (date, _, _) => date >= today)
    tx.guard_rule("a day that's over never changes", keeps_the_past)
  }
}

pub fn State.terms_on(self, date: Date) -> Terms {
  @terms.all().through(date).reversed().limit(1).values().first() else usual_terms
}

pub fn State.wall_time(self, now: Moment) -> WallTime {
  zone = tzdata.load(@zone else "UTC") else panic("a zone is looked up before it's saved")
  local = zone.to_local(now)
  WallTime { date: local.date, minute: minute_of(local.time) }
}
