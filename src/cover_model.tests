// Scenes that trial.tests plays on the real server and on the plain calendar: random ones, and
// those that random steps seldom reach. quotes_model.tests starts from the same openings.
import server/scenarios
import ./main { play }
import ./trial { ann, ivy, jo, kit, maya, Step, today, tomorrow, Trial, When }

// There's a covered stretch today, and a longer, remote one with a seat open tomorrow.
pub const opening: List<Step> = [
  :add(maya, When { day: today, slot: 0, length: 4 }, is_remote: false),
  :add(ann, When { day: today, slot: 3, length: 2 }, is_remote: false),
  :add(ann, When { day: tomorrow, slot: 2, length: 7 }, is_remote: true),
  :add(maya, When { day: tomorrow, slot: 5, length: 3 }, is_remote: true),
  :claims(ivy, 0),
  :claims(kit, 2),
]

// This goes first, since new terms would only start tomorrow once a meeting has begun.
pub const start_sharing =
  Step.new_terms(solo_limit: 4, sufficient_break: 4, price: 3, shares_fees: true)

test "cover is always what the interpreters have agreed to" (steps: [Step; 24], shares_fees: Bool)
    with scenarios {
  set_time_limit(5m)
  play(() => {
    var trial = Trial()
    if shares_fees { trial.play(start_sharing) }
    for step in opening + steps[..] { trial.play(step) }
  })
}

// Random steps seldom move a meeting that has an interpreter.
test "a colleague shortens, lengthens or moves a covered meeting" with scenarios {
  set_time_limit(5m)
  when = When { day: each(today, tomorrow), slot: each(2, 3, 4, 9), length: each(0, 2, 5) }
  last_steps: List<Step> = [:claims(jo, 1), :move(ann, 1, when, is_remote: true)]
  play(() => {
    var trial = Trial()
    for step in opening + last_steps { trial.play(step) }
  })
}

// Nor do they often cover a remote stretch first. This one has a gap from 10:10 to 10:30 tomorrow.
pub const remote_opening: List<Step> = [
  :new_terms(solo_limit: 4, sufficient_break: 11, price: 3, shares_fees: false),
  :add(ann, When { day: tomorrow, slot: 0, length: 0 }, is_remote: true),
  :add(ann, When { day: tomorrow, slot: 2, length: 4 }, is_remote: true),
  :add(ann, When { day: tomorrow, slot: 9, length: 0 }, is_remote: false),
  :claims(ivy, 0),
]

test "a covered, remote stretch gets a meeting on site in each way, and is then claimed"
    with scenarios {
  set_time_limit(5m)
  gap = When { day: tomorrow, slot: 1, length: 0 }
  change: Step = each(
    :switch_format(ann, 0),
    :move(ann, 1, When { day: tomorrow, slot: 2, length: 1 }, is_remote: false),
    :move(ann, 1, When { day: tomorrow, slot: 2, length: 5 }, is_remote: false),
    :move(ann, 2, gap, is_remote: false),
    :add(ann, gap, is_remote: false),
  )

  last_steps: List<Step> = [
    change,
    :claims(each(ivy, jo), 0),
    :switch_format(ann, 0),
    :switch_format(ann, 0),
  ]
  play(() => {
    var trial = Trial()
    for step in remote_opening + last_steps { trial.play(step) }
  })
}

// Nor do they often leave partway. Ivy has 10:00 to 10:30 today, and Jo 10:45 to 11:05.
test "an interpreter leaves while booked, and the stretch then changes" with scenarios {
  set_time_limit(5m)
  bridge = Step.add(ann, When { day: today, slot: 2, length: 0 }, is_remote: false)
  leaving: Step =
    each(:withdraws(ivy, 0), :is_released(ivy, 0), :role_changes(ivy, is_disabled: true))
  last_steps: List<Step> = [
    :claims(jo, 1),
    :time_passes(each(1, 4)),
    bridge,
    :claims(ivy, 0),
    :time_passes(each(0, 3)),
    leaving,
    :cancel(ann, 1),
    :add(ann, When { day: today, slot: 3, length: 5 }, is_remote: false),
    :claims(ivy, 0),
    :withdraws(ivy, 0),
  ]

  play(() => {
    var trial = Trial()
    for step in opening + last_steps { trial.play(step) }
  })
}

// Here Ivy has both of those, and a meeting from 10:30 joins them.
test "an interpreter with two bookings in a stretch leaves it at any time, in any way"
    with scenarios {
  set_time_limit(5m)
  leaving: List<Step> = each(
    [:withdraws(ivy, 0)],
    [:is_released(ivy, 0)],
    [:role_changes(ivy, is_disabled: true), :role_changes(ivy, is_disabled: true)],
    [:role_changes(ivy, is_disabled: false), :role_changes(ivy, is_disabled: false)],
  )

  // She leaves at 10:00, 10:20, 10:30, 10:40 or 10:45, and tries to come back.
  first_steps: List<Step> = [
    :claims(ivy, 1),
    :add(ann, When { day: today, slot: 2, length: 0 }, is_remote: false),
    :time_passes(each(0, 4, 6, 8, 9)),
    :time_passes(0),
  ]

  play(() => {
    var trial = Trial()
    for step in opening + first_steps + leaving + [Step.claims(ivy, 0)] { trial.play(step) }
  })
}

// Nor do they often give someone several bookings in a day. Today has four short stretches, from
// 10:00, 10:45, 11:30 and 12:45.
pub const shared_opening: List<Step> = [
  start_sharing,
  :add(ann, When { day: today, slot: 0, length: 2 }, is_remote: false),
  :add(ann, When { day: today, slot: 3, length: 2 }, is_remote: true),
  :add(ann, When { day: today, slot: 6, length: 2 }, is_remote: false),
  :add(ann, When { day: today, slot: 11, length: 11 }, is_remote: false),
  :claims_several(ivy, [0, 1, 3]),
]

test "shared fees follow a day's changes" with scenarios {
  set_time_limit(5m)
  change: Step = each(
    :cancel(ann, 0),
    :switch_format(ann, 1),
    :add(ann, When { day: today, slot: 2, length: 1 }, is_remote: false),
    :is_released(ivy, 1),
    :claims_several(jo, [2, 3, 3]),
  )

  last_steps: List<Step> = [
    change,
    :claims_several(ivy, [0, 2, 2]),
    :claims(ivy, 0),
    :time_passes(2),
    :withdraws(ivy, 0),
  ]

  play(() => {
    var trial = Trial()
    for step in shared_opening + last_steps { trial.play(step) }
  })
}

// Nor do they often fill a later week. Only the next two Tuesdays have a meeting, from 10:00 to
// 10:30. Both are covered, and the second is remote.
pub const weekly_opening: List<Step> = [
  :add_weekly(ann, When { day: tomorrow, slot: 0, length: 4 }, is_remote: false, weeks: 3),
  :cancel(ann, 0),
  :switch_format(ann, 1),
  :claims(ivy, 0),
  :claims(jo, 1),
]

test "a weekly meeting clashes with later weeks, joins them or stands apart" with scenarios {
  set_time_limit(5m)
  when = When { day: tomorrow, slot: each(1, 2, 5), length: 2 }
  last_steps: List<Step> = [
    :add_weekly(ann, when, is_remote: each(false, true), weeks: 3),
    :switch_format(ann, 3),
    :cancel(ann, 2),
  ]

  play(() => {
    var trial = Trial()
    for step in weekly_opening + last_steps { trial.play(step) }
  })
}
