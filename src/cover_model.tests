// Plays random changes to one day on the real server, beside a plain model in which each
// interpreter has a set of minutes that they've agreed to.
import calls { Seen }
import server/scenarios { TestClient }
import ../share/terms { Terms, usual_terms }
import ./agenda { Stretch }
import ./bookings
import ./helpers
import ./helpers { interpreter, owner, stretches_of, tuesday }
import ./main { play }
import ./setup { change_terms }
import ./updates

type Pick = Int where 0 <= it <= 11
type Who = Int where 0 <= it <= 2

type Step =
  | add(slot: Pick, length: Pick)
  | move(meeting: Pick, slot: Pick, length: Pick)
  | cancel(meeting: Pick)
  | claims(who: Who, stretch: Pick)
  | both_claim(stretch: Pick)
  | withdraws(who: Who, stretch: Pick)
  | new_terms(solo_limit: Pick, sufficient_break: Pick)

type Trial { maya: TestClient, team: List<TestClient>, agreed: List<Set<Int>> }

fn hours_from(slot: Pick, length: Pick) -> Text {
  (start, end) = (600 + slot * 15, 610 + slot * 15 + length * 5)
  "{start / 60}:{(start % 60).zero_pad(2)}-{end / 60}:{(end % 60).zero_pad(2)}"
}

fn minutes_of(stretch: Stretch) -> List<Int> {
  List.filled_by(stretch.offer.span.minutes(), i => stretch.offer.span.start + i)
}

fn pick_from<T: Copy + Owned>(items: [T], pick: Pick) -> T? {
  if items.is_empty() { none } else { copy items[pick % items.size] }
}

fn Trial.stretch(self, pick: Pick) -> Stretch? { pick_from(stretches_of(@maya, tuesday), pick) }

fn Trial.meeting_id(self, pick: Pick) -> Text? {
  meetings = stretches_of(@maya, tuesday).flat_map(stretch => stretch.meetings)
  pick_from(meetings, pick)?.about?.id
}

fn Trial.claim_for(edit self, who: Who, pick: Pick) {
  stretch = @stretch(pick) else return
  @team[who].send(Server.bookings.claim_stretch(Seen.of(stretch.offer)))
  expect not stretch.is_covered
  for minute in minutes_of(stretch) { @agreed[who].add(minute) }
}

fn Trial.play(edit self, step: Step) {
  match step {
    :add(slot, length) => _ = helpers.add(@maya, "Sync", tuesday, hours_from(slot, length))
    :move(pick, slot, length) =>
      helpers.reschedule(@maya, @meeting_id(pick) else return, tuesday, hours_from(slot, length))
    :cancel(pick) => helpers.cancel(@maya, @meeting_id(pick) else return)
    :claims(who, pick) => @claim_for(who, pick)
    :both_claim(pick) => for who in [0, 1] { @claim_for(who, pick) }
    :withdraws(who, pick) => {
      stretch = @stretch(pick) else return
      @team[who].send(Server.bookings.withdraw(Seen.of(stretch.offer)))
      for minute in minutes_of(stretch) { _ = @agreed[who].swap_remove(minute) }
    }
    :new_terms(limit, pause) => change_terms(@maya, Terms {
      ..usual_terms,
      solo_limit: 20 + limit * 10,
      sufficient_break: 1 + pause * 3,
    })
  }
}

fn Trial.update_counts(self) -> List<Int> {
  @team.map(it => it.send(Server.updates.unread_count()))
}

// Time that's in no stretch is given back, and its interpreter has to have been told.
fn Trial.give_back(edit self, counts_before: [Int]) {
  (needed, counts) = (Set.of(stretches_of(@maya, tuesday).flat_map(minutes_of)), @update_counts())
  for who in 0..3 {
    size_before = @agreed[who].size
    @agreed[who].retain(minute => needed.has(minute))
    expect @agreed[who].size == size_before or counts[who] > counts_before[who]
  }
}

fn Trial.check_cover(self) {
  solo_limit = @maya.send(Server.setup.current()).terms.solo_limit
  for stretch in stretches_of(@maya, tuesday) {
    minutes = minutes_of(stretch)
    spanning = @agreed.count(agreed => minutes.all(minute => agreed.has(minute)))
    expect stretch.team_size == spanning
    expect stretch.is_covered == (spanning >= if minutes.size > solo_limit { 2 } else { 1 })
  }
}

test "cover is always what the interpreters have agreed to" (steps: [Step; 16]) with scenarios {
  set_time_limit(5m)
  play(() => {
    team = ["ivy", "jo", "kit"].map(name => interpreter(name))
    var trial = Trial { maya: owner(), team, agreed: List.filled(3, Set<Int>()) }
    opening: List<Step> = [:add(0, 4), :add(3, 2), :claims(0, 0)]
    for step in opening + steps[..] {
      counts = trial.update_counts()

      // A clash, or a stretch that's already covered, is refused and changes nothing.
      trial.play(step) catch calls.CallError(refusal) { expect refusal.kind is :invalid }
      trial.give_back(counts)
      trial.check_cover()
    }
  })
}
