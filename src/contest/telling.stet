// Addresses a contest's pages and news to the presenters who are due them.
part of contest

fn Contest.show_map(self, edit mail: Mail, place: Size, order: Str) {
  claim before Sky.seen_by(_, jacket) { jacket == @presenters[place].jacket }
  claim before Mail.tell(_, to, _) { to == @presenters[place].name }

  @tell(edit mail, place, "\n{@map_page(place)}\nOrder: {order}.\n")
}

fn Contest.show_results(self, edit mail: Mail, place: Size, outcome: Outcome) {
  claim before Sky.seen_by(_, jacket) { jacket == @presenters[place].jacket }
  claim before Mail.tell(_, to, _) { to == @presenters[place].name }

  @tell(edit mail, place, "\n{@results_page(place, outcome)}\n")
}

fn Contest.tell_announcement(self, edit mail: Mail, place: Size, forecast: Forecast) {
  @tell_all(edit mail, "{@presenters[place].label()} says: {board.sentence(forecast)}.")
}

fn Contest.tell_locked(self, edit mail: Mail, place: Size, final: Forecast) {
  name = @presenters[place].name
  @tell_each(edit mail, listener => {
    if listener == place { "Locked: {board.sentence(final)}." } else { "{name} has locked in." }
  })
}

fn Contest.tell_all(self, edit mail: Mail, text: Str) { @tell_each(edit mail, _ => text) }

// Each presenter gets the text for their own place.
fn Contest.tell_each(self, edit mail: Mail, text_for: fn(Size) -> Text) {
  for place in 0..@presenters.size { @tell(edit mail, place, text_for(place)) }
}

fn Contest.tell(self, edit mail: Mail, place: Size, text: Str) {
  if @presenters[place].is_connected() { mail.tell(@presenters[place].name, text) }
}
