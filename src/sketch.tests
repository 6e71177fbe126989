// A short way to write a stack in a test. Each word is a pile from the ground up, with s for straw,
// h for husks and l for a log. A capital is alight, E is an ember, and - is an empty pile.
import ./stack { Fuel, Piece, Stack }

pub table fuel_of(letter: u8) -> Fuel {
  's' or 'S' => :straw
  'h' or 'H' => :husks
  else       => :log
}

pub fn stack_of(sketch: Str) -> Stack {
  var stack = Stack.empty()
  for column, word in sketch.words().list() {
    if word == "-" { continue }
    stack.piles[column] = word.bytes.map(letter => {
      fuel = fuel_of(letter)
      if letter is 'A'..='Z' { Piece.burning(fuel, fuel.burn_turns) } else { Piece.unlit(fuel, 0) }
    })
  }

  stack
}

fn letter_of(piece: Piece) -> Text {
  match piece {
    :unlit(fuel, _) => fuel.name[..1]
    :burning(fuel, _) => fuel.name[..1].upper_ascii()
    :ember(_) => "E"
  }
}

pub fn sketch_of(stack: Stack) -> Text {
  var words =
    stack.piles.map(pile => if pile.is_empty() { "-" } else { pile.map(letter_of).join("") })
  while words.last() == "-" { _ = words.pop() }
  words.join(" ")
}
