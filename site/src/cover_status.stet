// How far a stretch is covered. Each status has an icon and words as well as a color.
import icons { Icon }
import ../../src/agenda { Stretch }

pub table Status | tone: Literal | label: Str {
  covered        | "success"     | "Covered"
  half           | "warning"     | "Needs a second"
  open           | "danger"      | "Not covered"
}

pub fn status_of(stretch: Stretch) -> Status {
  if stretch.is_covered { return :covered }
  if stretch.team_size > 0 { :half } else { :open }
}

pub view StatusIcon(status: Status) {
  match status {
    :covered => <Icon name={icons.circle_check}/>
    :half => <Icon name={icons.contrast}/>
    :open => <Icon name={icons.circle_dashed}/>
  }
}

pub view StatusBadge(status: Status) {
  <span class="badge {status.tone}"><StatusIcon status={status}/>{status.label}</span>
}

pub fn open_seats(stretch: Stretch) -> Int { max(0, stretch.offer.needed - stretch.team_size) }

// How many interpreters could be released with the stretch still covered.
pub fn spare_count(stretch: Stretch) -> Int {
  if not stretch.is_covered { return 0 }
  working = stretch.booked.filter(booked => not booked.is_over)
  max(0, Set.of(working.map(booked => booked.id)).size - stretch.offer.needed)
}
