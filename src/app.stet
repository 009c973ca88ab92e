// The state of the interface, and what each key does to it.
import extra/tui { Key }
import ./card { Card }
import ./worksheets

pub data App { deck: List<Card>, selected: Size = 0, has_quit: Bool = false }

pub fn App.new() -> App { App { deck: worksheets.originals } }

pub fn App.press(edit self, key: Key) {
  match key {
    :left => @selected = (@selected - 1).floor_mod(@deck.size)
    :right => @selected = (@selected + 1) % @deck.size
    :char('q') => @has_quit = true
    else => {}
  }
}
