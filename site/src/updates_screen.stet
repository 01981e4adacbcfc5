// What other people have changed that affects this person.
import widgets/relative_time
import ../../src/updates { ShownUpdate }
import ./layout { Shell }

view UpdatesScreen() at "/updates" in Shell {
  live updates = await Server.updates.list()
  live unread = @updates.filter(update => not update.is_read).map(update => update.id)

  <title>"Updates"</title>
  <main class="flow">
    <header>
      <hgroup><h1>"Updates"</h1><p>"Each of these is also sent to you by email."</p></hgroup>
      if not @unread.is_empty() {
        <button on.click={await Server.updates.mark_read(@unread)}>"Mark all as read"</button>
      }
    </header>
    if @updates.is_empty() {
      <p class="empty">"When someone changes something that affects you, you'll see it here."</p>
    }
    <ul class="list">
      for update in @updates { <UpdateRow update={update}/> }
    </ul>
  </main>
}

view UpdateRow(update: ShownUpdate) {
  <li>
    <div>
      <span class="row">
        <b>{update.news.headline()}</b>
        if not update.is_read { <span class="badge primary">"New"</span> }
      </span>
      <small>{update.news.detail()}</small>
    </div>
    <small class="muted wide-only"><relative_time.RelativeTime at={update.at}/></small>
    if update.news.date() is some(date) {
      <a class="button small" href="/?date={date}">"See the week"</a>
    } else {
      <a class="button small" href="/terms">"See the terms"</a>
    }
  </li>
}
