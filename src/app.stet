// The state of the interface, and what each key does. Nothing here draws.
import extra/tui { Key }
import ./hearth { Hearth }
import ./stack { Stack }

pub data App { hearth: Hearth, has_quit: Bool = false }

pub fn App.new() -> App {
  App { hearth: Hearth { stack: Stack.first(), water: hearth.full_pot } }
}

pub fn App.press(edit self, key: Key) {
  match key {
    :char(' ') => @hearth = @hearth.after_turn()
    :char('q') => @has_quit = true
    else => {}
  }
}
