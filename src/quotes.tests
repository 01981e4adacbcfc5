import calls { Edit }
import time { Date }
import server/scenarios { TestClient, wait }
import ../share/spans { span }
import ../share/terms { Money, Terms }
import ./agenda
import ./helpers
import ./helpers {
  change_terms, claim_at, colleague, interpreter, monday, owner, timing, tuesday, wednesday,
}
import ./main { play }
import ./meetings { Plan }

with scenarios

fn ask(
  asker: TestClient,
  date: Date,
  hours: Str,
  moving: Text? = none,
  format: Format = :on_site,
) -> Proposal {
  asker.send(Server.quotes.propose(timing(date, hours), format, moving))
}

fn quote(
  asker: TestClient,
  date: Date,
  hours: Str,
  moving: Text? = none,
  format: Format = :on_site,
) -> Quote {
  :quoted(found) =
    ask(asker, date, hours, moving, format).answer else panic("that time was refused")
  found
}

test "a move is quoted as the difference that it makes, on both days" {
  play(() => {
    (ann, bo) = (colleague("ann"), colleague("bo"))
    _ = helpers.add(bo, "Demo", wednesday, "10:00-10:30")
    id = helpers.add(ann, "Retro", tuesday, "10:00-10:30")
    expect quote(ann, tuesday, "10:00-10:30", id).extra_cost == 0
    expect quote(ann, tuesday, "10:15-11:30", id).extra_cost == 120
    expect quote(ann, wednesday, "10:30-11:00", id).extra_cost == -120
    expect ask(bo, tuesday, "10:00-10:30", id) fails e and e.kind is :not_found
  })
}

test "a quote says when other people's meetings would lose their cover" {
  play(() => {
    (ann, bo) = (colleague("ann"), colleague("bo"))
    for hours in ["10:00-10:20", "10:30-10:45", "14:00-14:30"] {
      _ = helpers.add(bo, "Demo", tuesday, hours)
    }

    claim_at(interpreter("ivy"), tuesday, "10:00")
    expect quote(ann, tuesday, "10:45-11:00") is Quote { cover_lost: 2, is_covered: false, .. }
    expect quote(ann, tuesday, "10:20-10:30") is Quote { cover_lost: 0, is_covered: true, .. }
    expect quote(ann, tuesday, "11:00-11:30") is Quote { cover_lost: 0, is_covered: false, .. }
    expect quote(ann, tuesday, "14:30-15:00").cover_lost == 0
  })
}

test "the gap in a remote stretch is covered for a remote meeting, and not for one on site" {
  play(() => {
    (ann, bo) = (colleague("ann"), colleague("bo"))
    for hours in ["10:00-10:20", "10:30-11:00"] {
      _ = helpers.add_remote(ann, "Sync", tuesday, hours)
    }

    claim_at(interpreter("ivy"), tuesday, "10:00")
    (format, is_covered, cover_lost) = each((Format.remote, true, 0), (Format.on_site, false, 2))
    found = quote(bo, tuesday, "10:20-10:30", format: format)
    expect found.extra_cost == 0
      and (found.is_covered, found.cover_lost) == (is_covered, cover_lost)
  })
}

test "a move's quote says whether it stays covered, and counts it among those that lose cover" {
  play(() => {
    (ann, bo) = (colleague("ann"), colleague("bo"))
    _ = helpers.add(bo, "Demo", tuesday, "10:00-10:20")
    id = helpers.add(ann, "Retro", tuesday, "10:30-11:00")
    _ = helpers.add(bo, "Forum", wednesday, "10:00-10:20")
    ivy = interpreter("ivy")
    for date in [tuesday, wednesday] { claim_at(ivy, date, "10:00") }
    expect quote(ann, tuesday, "10:20-10:50", id) is Quote { cover_lost: 0, is_covered: true, .. }
    expect quote(ann, tuesday, "10:40-11:00", id) is Quote { cover_lost: 0, is_covered: true, .. }
    expect quote(ann, tuesday, "10:30-11:01", id) is Quote { cover_lost: 2, is_covered: false, .. }
    expect quote(ann, tuesday, "14:00-14:30", id) is Quote { cover_lost: 1, is_covered: false, .. }
    expect quote(ann, wednesday, "10:30-11:00", id)
      is Quote { cover_lost: 2, is_covered: false, .. }

    // The nearest time that keeps Bo's cover costs no more, so it's offered.
    offered = ask(ann, tuesday, "09:30-10:00", id).alternatives
    expect offered.map(it => (it.date, it.span, it.extra_cost, it.cover_lost))
      == [(tuesday, span("10:20-10:50"), 0, 0)]
  })
}

test "a meeting that has begun is neither quoted a move nor offered one" {
  play(() => {
    ann = colleague("ann")
    id = helpers.add(ann, "Retro", monday, "10:00-10:30")
    wait(1h)
    proposal = ask(ann, tuesday, "10:00-10:30", id)
    expect proposal.answer is :refused(reason) and reason.contains("has begun")
    expect proposal.alternatives.is_empty()
  })
}

test "cheaper times are offered, and none if this is as cheap as any" {
  play(() => {
    ann = colleague("ann")
    _ = helpers.add(ann, "Demo", tuesday, "14:00-14:30")
    _ = helpers.add(ann, "Forum", wednesday, "09:00-10:15")
    offered = ask(ann, tuesday, "10:00-10:30").alternatives
    expect offered.map(it => (it.date, it.span, it.extra_cost))
      == [(tuesday, span("13:30-14:00"), 0), (wednesday, span("10:15-10:45"), 0)]
    expect ask(ann, tuesday, "14:30-15:00").alternatives.is_empty()
  })
}

test "a time that can't be had is refused with its reason, and free ones are offered" {
  play(() => {
    ann = colleague("ann")
    _ = helpers.add(ann, "Demo", monday, "14:00-14:30")
    proposal = ask(ann, monday, each("08:00-08:30", "14:15-14:45", "22:45-23:15"))
    expect proposal.answer is :refused(_) and proposal.alternatives.size == 3
    expect proposal.alternatives[0].extra_cost == 0
    expect ask(ann, Date { year: 9999, month: 12, day: 31 }, "05:00-23:00").alternatives.is_empty()
  })
}

// A meeting to add, or to move if `moves` picks one that's there.
data Step { is_tuesday: Bool, start: u8, length: u8, moves: u8 }

fn cost_of_week(maya: TestClient) -> Money {
  maya.send(Server.agenda.week(none)).sum(day => day.stretches.sum(stretch => stretch.cost))
}

test "a time is saved just if it's quoted, and the week's cost changes by the quote" (
  steps: [Step; 8],
  terms: Terms?,
) {
  set_time_limit(5m)
  play(() => {
    maya = owner()
    if terms is some(own) { change_terms(maya, own) }
    var ids = List<Text>()
    for step in steps {
      start = 10 * 60 + Int(step.start) % 36 * 5
      date = if step.is_tuesday { tuesday } else { wednesday }
      wanted = Timing.of(date, Span { start, end: start + 10 + Int(step.length) % 12 * 5 })
      moving = copy ids.get(Int(step.moves) % 8)
      answer = maya.send(Server.quotes.propose(wanted, :on_site, moving)).answer
      before = cost_of_week(maya)
      refusal = save(maya, wanted, moving, edit ids)
      match answer {
        :quoted(quoted) =>
          expect refusal is none and cost_of_week(maya) == before + quoted.extra_cost
        :refused(reason) => expect refusal == reason
      }
    }
  })
}

// Returns the reason if it's refused.
fn save(maya: TestClient, wanted: Timing, moving: Text?, edit ids: List<Text>) -> Text? {
  plan = Plan { title: "Sync", timing: wanted }
  {
    match moving {
      some(id) =>
        _ = maya.send(Server.meetings.change(id, Edit.of(helpers.saved(maya, id).plan, plan)))
      none => ids.push(maya.send(Server.meetings.add(plan)))
    }
  } catch calls.CallError(error) {
    return error.message
  }

  none
}
