import ../share/spans { span, spans }
import ../share/terms { usual_terms }

pub fn booking(interpreter: Str, hours: Str) -> Booking {
  Booking { interpreter, span: span(hours) }
}

fn covers(bookings: [Booking], hours: Str) -> Bool {
  is_covered(bookings, span(hours), false, usual_terms)
}

test "one interpreter covers a stretch up to the solo limit, if they span it" {
  expect not covers([], "09:00-10:00")
  expect covers([booking("ivy", "09:00-10:00")], "09:00-10:00")
  expect not covers([booking("ivy", "09:00-09:59")], "09:00-10:00")
}

test "a longer stretch takes two different interpreters, who each span all of it" {
  (ivy, jo) = (booking("ivy", "09:00-11:00"), booking("jo", "09:00-11:00"))
  expect covers([ivy, jo], "09:00-11:00")
  expect not covers([ivy], "09:00-11:00")
  expect not covers([ivy, ivy], "09:00-11:00")
  expect not covers([ivy, booking("jo", "09:01-11:00")], "09:00-11:00")
  expect not covers([booking("ivy", "09:00-10:00"), booking("jo", "10:00-11:00")], "09:00-11:00")
}

test "someone who agreed only to remote work counts just for a remote stretch" {
  (stretch, jo) = (span("09:00-11:00"), booking("jo", "09:00-11:00"))
  ivy = Booking { ..booking("ivy", "09:00-11:00"), is_remote_only: true }
  expect team([ivy, jo], stretch, is_remote: true) == ["ivy", "jo"]
  expect team([ivy, jo], stretch, is_remote: false) == ["jo"]
  expect trimmed([ivy], spans("09:00-10:00")).map(it => it.is_remote_only) == [true]
}

test "a booking is cut down to the stretches that are left, and never grows" {
  long = [booking("ivy", "09:00-12:00")]
  expect trimmed(long, spans("08:00-09:30 11:00-11:30 12:00-13:00"))
    == [booking("ivy", "09:00-09:30"), booking("ivy", "11:00-11:30")]
  expect trimmed(long, []).is_empty()
}
