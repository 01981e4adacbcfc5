// Compares what the server shows each person with the plain calendar.
import ./agenda { Stretch }
import ./helpers
import ./trial { ivy, kit, maya, period_of, Trial, Who }

pub fn check(trial: Trial) {
  check_stretches(trial)
  for who in maya..=kit { check_details(trial, who) }
}

fn check_stretches(trial: Trial) {
  model = trial.model
  shown = trial.shown_to(maya)
  expect shown.map(it => period_of(it.offer.date, it.offer.span)) == model.stretches()
  for i, stretch in model.stretches() {
    expect shown[i].team_size == model.team_size(stretch)
    expect shown[i].is_covered == model.is_covered(stretch)
    expect shown[i].cost.units == model.cents(stretch)
    expect shown[i].billed_minutes == model.seats(stretch).map(it => it.1)
    expect shown[i].shares_a_fee == (model.cents(stretch) < model.cents_alone(stretch))
  }

  for who in ivy..=kit {
    booked = shown.flat_map(stretch => {
      stretch.booked
        .filter(it => it.id == trial.ids[who])
        .flat_map(it => period_of(stretch.offer.date, it.span).minutes())
    })

    expect booked.sorted() == model.people[who].agreed.keys().sorted()
    check_fees(trial, who, shown)
  }
}

fn check_fees(trial: Trial, who: Who, shown: [Stretch]) {
  model = trial.model
  bookings = model.people[who].bookings()
  for stretch in shown {
    for booked in stretch.booked.filter(it => it.id == trial.ids[who]) {
      (period, charge) = (period_of(stretch.offer.date, booked.span), helpers.charge_of(booked))
      expect (charge.fee.units, charge.billed_minutes) == model.added_by(period, bookings)
      expect charge.shares_a_fee == (charge.fee.units < model.visit_pay(period).0)
    }
  }
}

fn check_details(trial: Trial, who: Int) {
  model = trial.model
  person = model.people[who]
  if person.standing is :disabled { return }
  readable = model.entries.filter(entry => {
    model.may_change(who, entry)
      or (person.standing is :interpreter and person.is_booked_in(entry.period))
  })

  shown = trial.shown_to(who)
  opened = shown.flat_map(stretch => stretch.meetings).filter_map(it => it.about?.id)
  expect opened == readable.sorted_by(entry => entry.period.start).map(entry => entry.id)

  // A colleague is shown just the interpreters of their own meetings, and nobody's pay.
  for stretch in shown {
    expect stretch.booked.all(it => (it.charge is none) == (person.standing is :colleague))
    expect (stretch.offer.alone is none) == (person.standing is :colleague)
    period = period_of(stretch.offer.date, stretch.offer.span)
    own = readable.map(entry => entry.period).filter(it => period.has(it))
    visible = if person.standing is :colleague { own } else { [period] }
    for other in ivy..=kit {
      expect stretch.booked.any(it => it.id == trial.ids[other])
        == visible.any(it => model.people[other].is_booked_in(it))
    }
  }
}
