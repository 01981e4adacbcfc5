import ../share/spans { span }

pub fn meeting(organizer: Str, hours: Str, title: Str = "Sync") -> Meeting {
  details = Private(organizer, Details { title, place: "", notes: "" })
  Meeting { id: hours, span: span(hours), format: :on_site, details }
}
