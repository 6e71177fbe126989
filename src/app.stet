// The state of the interface, and what each key does. Nothing here draws.
import extra/tui { Key }
import ./night { Night }

pub data App { night: Night, has_quit: Bool = false }

pub fn App.new() -> App { App { night: Night.new() } }

pub fn App.press(edit self, key: Key) {
  match key {
    :char(' ') => if not @night.is_over() {
      @night.act(:wait) catch _ {}
    }
    :char('q') => @has_quit = true
    else => {}
  }
}
