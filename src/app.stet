// The state of the interface, and what each key does. Nothing here draws.
import extra/tui { Key }
import ./stack { Stack }

pub data App { stack: Stack, has_quit: Bool = false }

pub fn App.new() -> App { App { stack: Stack.first() } }

pub fn App.press(edit self, key: Key) {
  match key {
    :char(' ') => @stack = @stack.after_turn()
    :char('q') => @has_quit = true
    else => {}
  }
}
