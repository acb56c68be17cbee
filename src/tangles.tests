// Generates programs whose jumps go anywhere, and whose branches are decided by their input.
import ./assembler { assemble }
import ./program { Program }
import ./recording { Recording, record }

pub type Place = u8 where it < 12
pub type Function = main | helper

// Three cases make a branch, so that branches are common.
pub type Piece = read | jump(Place) | branch(Place) | skip | repeat | call(Function) | ret

pub data Tangle { main: List<Piece>, helper: List<Piece> } where main.size <= 12, helper.size <= 8

pub fn Tangle.assembled(self) -> Program {
  assemble(function_text("main", @main) + function_text("helper", @helper))
}

fn function_text(name: Str, pieces: [Piece]) -> Text {
  var text = "fn {name}\n"
  places = pieces.size + 1
  for index, piece in pieces {
    text += "p{index}:\n" + match piece {
      :read => "in r2\n"
      :jump(place) => "jmp p{Int(place) % places}\n"
      :branch(place) => branch_text(Int(place) % places)
      :skip => branch_text(min(index + 2, pieces.size))
      :repeat => branch_text(max(index - 1, 0))
      :call(function) => "call {function.name}\n"
      :ret => "ret\n"
    }
  }

  text + "p{pieces.size}:\nret\n"
}

fn branch_text(place: Int) -> Text { "in r1\nbgt r1, 0, p{place}\n" }

// Each branch is taken if the next choice is true.
pub fn input_for(choices: [Bool]) -> List<u8> { choices.map(choice => u8(Int(choice))) }

// A run may be endless, so it's cut off.
pub fn run_with(loaded: Program, choices: [Bool], max_steps: Size = 150) -> Recording {
  record(loaded, input_for(choices), max_steps)
}
