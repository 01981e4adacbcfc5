// What other people have changed that affects this person.
import icons { Icon }
import widgets/relative_time
import ../../share/news { News }
import ../../src/updates { ShownUpdate }
import ./layout { Shell }

view UpdatesScreen() at "/updates" in Shell {
  live updates = await Server.updates.list()
  live unread = @updates.filter(update => not update.is_read).map(update => update.id)

  <title>"Updates"</title>
  <main class="flow">
    <header>
      <hgroup><h1>"Updates"</h1><p>"Each of these is also sent to you by email."</p></hgroup>
      if not @unread.is_empty() {
        <button on.click={await Server.updates.mark_read(@unread)}>"Mark all as read"</button>
      }
    </header>
    if @updates.is_empty() {
      <p class="empty">"When someone changes something that affects you, you'll see it here."</p>
    }
    <ul class="list">
      for update in @updates { <UpdateRow update={update}/> }
    </ul>
  </main>
}

view UpdateRow(update: ShownUpdate) {
  <li>
    <NewsIcon news={update.news}/>
    <div>
      <span class="row">
        <b>{update.news.headline()}</b>
        if not update.is_read { <span class="badge primary">"New"</span> }
      </span>
      <small>{update.news.detail()}</small>
    </div>
    <small class="muted wide-only"><relative_time.RelativeTime at={update.at}/></small>
    if update.news.date() is some(date) {
      <a class="button small" href="/?date={date}">"See the week"</a>
    } else {
      <a class="button small" href="/terms">"See the terms"</a>
    }
  </li>
}

// News that calls for someone to act stands out from the rest.
view NewsIcon(news: News) {
  match news {
    :cover_lost(_) | :booking_outgrown(_, _) | :booking_on_site(_) | :new_zone(_, _) => <Icon
      class="warning"
      name={icons.triangle_alert}
    />
    :booking_canceled(_)
      | :booking_released(_)
      | :withdrawal(_, _, _)
      | :meeting_canceled(_, _) => <Icon class="danger" name={icons.calendar_x}/>
    :meeting_added(_, _) | :meetings_added(_, _, _) => <Icon
      class="muted"
      name={icons.calendar_plus}
    />
    :booking_counts_again(_) => <Icon class="success" name={icons.circle_check}/>
    :new_terms => <Icon class="muted" name={icons.scale}/>
    else => <Icon class="muted" name={icons.calendar_clock}/>
  }
}
