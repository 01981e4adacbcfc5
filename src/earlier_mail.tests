import server/jobs { Queue }
import server/saved_state
import ./update_mail { Letter }

test "of the jobs that an earlier release left for one person, only the oldest stays" {
  var tx = saved_state.fake_tx("ann", Moment.epoch())
  for (person, update_id) in [("ivy", "2"), ("ivy", "1"), ("jo", "4"), ("ivy", "3")] {
    Letters {}.add(edit tx, person, Letter { person, update_id })
  }

  for (person, oldest) in [("ivy", "1"), ("jo", "4")] {
    keep_oldest(edit tx, person)
    expect Letters {}.count_for(tx, person) == 1
    expect Letters {}.first_for(tx, person)?.value.update_id == oldest
  }
}
