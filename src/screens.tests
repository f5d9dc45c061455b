// Runs the view with no terminal, for the tests.
import random { Rng }
import extra/term_ui as ui
import extra/tui { Event, Frame }
import ./app { App }
import ./view

fn render(edit state: App, edit session: ui.Session) -> Frame {
  session.render((edit provider) => with ui.View = edit provider { view.show(edit state) })
}

// Types these keys, and returns the screen.
pub fn type_keys(edit state: App, keys: Str, size: (Int, Int) = (80, 24)) -> Frame {
  var session = ui.Session.new(size)
  session.send_keys(keys, uses_alt: false)
  render(edit state, edit session)
}

pub fn press(edit state: App, key: Event, size: (Int, Int) = (80, 24)) -> Frame {
  var session = ui.Session.new(size)
  session.send_event(key)
  render(edit state, edit session)
}

// One of the keys that the screen is listening for, so a key that's added later gets tried too.
pub fn random_key(edit state: App, edit rng: Rng) -> Event {
  var session = ui.Session.new((80, 24))
  _ = render(edit state, edit session)
  rng.choice(session.active_events()) else panic("there's always a key to press")
}
