// One day along a line, with a proposed meeting and the stretch that it would be in.
import ../../share/spans { Span }
import ../../share/timing { hours_around }
import ../../share/wording { clock }

pub view DayStrip(busy: List<Span>, proposed: Span?, stretch: Span?) {
  live shown = hours_around(if proposed is some(span) { busy + [span] } else { busy })

  // The words beside it say the same, so a screen reader skips it.
  <div class="day-strip" style.--whole={@shown.minutes()} aria-hidden="true">
    <div class="lane">
      if stretch is some(span) {
        <Bar class="together" span={span} origin={@shown.start}/>
      }
      for span in busy key span.start { <Bar class="busy" span={span} origin={@shown.start}/> }
      if proposed is some(span) {
        <Bar class="proposed" span={span} origin={@shown.start}/>
      }
    </div>
    <div class="scale">
      for minute in [@shown.start, (@shown.start + @shown.end) / 2, @shown.end] key minute {
        <small>{clock(minute)}</small>
      }
    </div>
    <div class="key">
      <small><i class="proposed"></i>"This meeting"</small>
      <small><i class="busy"></i>"Busy"</small>
      if stretch is not none { <small><i class="together"></i>"Its stretch"</small> }
    </div>
  </div>
}

view Bar(span: Span, origin: Int, ...div) {
  <div style.--from={span.start - origin} style.--for={span.minutes()} ...></div>
}
