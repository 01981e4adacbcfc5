import server/scenarios { wait }
import ../share/spans { span, spans }
import ../share/terms { Terms, usual_terms }
import ./helpers
import ./helpers {
  change_terms, colleague, interpreter, monday, owner, stretches_of, tuesday, wednesday,
}
import ./main { play }

with scenarios

fn titles(stretch: Stretch) -> List<Text> {
  stretch.meetings.map(meeting => meeting.about?.title else "busy")
}

test "different people's meetings share a stretch, and each sees only their own details" {
  play(() => {
    (maya, ann, bo) = (owner(), colleague("ann"), colleague("bo"))
    _ = helpers.add(bo, "Demo", tuesday, "10:40-11:15")
    _ = helpers.add(ann, "Retro", tuesday, "10:00-10:30")
    _ = helpers.add(ann, "Lunch", tuesday, "11:30-12:00")

    day = stretches_of(maya, tuesday)
    expect day.map(stretch => stretch.offer.span) == spans("10:00-11:15 11:30-12:00")
    expect day.map(stretch => (stretch.offer.needed, stretch.cost)) == [(2, 240), (1, 120)]
    expect titles(day[0]) == ["Retro", "Demo"]
    expect titles(stretches_of(ann, tuesday)[0]) == ["Retro", "busy"]
    expect titles(stretches_of(bo, tuesday)[0]) == ["busy", "Demo"]
    expect titles(stretches_of(interpreter("ivy"), tuesday)[0]) == ["busy", "busy"]
  })
}

test "new terms regroup and reprice today and later, but not a day that's over" {
  play(() => {
    (maya, ann) = (owner(), colleague("ann"))
    for date in [monday, tuesday, wednesday] {
      for hours in ["10:00-10:30", "10:50-11:20"] { _ = helpers.add(ann, "Sync", date, hours) }
    }

    wait(24h)
    change_terms(maya, Terms { ..usual_terms, sufficient_break: 30, hourly_rate: 100 })
    expect stretches_of(maya, monday).map(stretch => stretch.cost) == [120, 120]
    for date in [tuesday, wednesday] {
      expect stretches_of(maya, date).map(it => (it.offer.span, it.cost))
        == [(span("10:00-11:20"), 400)]
    }
  })
}

test "a week runs from Monday to Sunday, and the ends of the calendar can be opened" {
  play(() => {
    maya = owner()
    days = maya.send(Server.agenda.week(Date.of(2027, 3, 14)))
    expect days.size == 7 and "{days[0].date}" == "2027-03-08"
    expect maya.send(Server.agenda.week(none))[0].date == monday
    expect not maya.send(Server.agenda.week(each(Date.of(0, 1, 1), Date.of(9999, 12, 31))))
      .is_empty()
  })
}
