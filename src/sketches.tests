// Lets a test write a small program on one line.
import ./assembler { assemble }
import ./program { Program }

// The text of a main function, whose lines are separated by " / ". More functions may follow it.
pub fn main_text(body: Str) -> Text { "fn main\n" + body.replace(" / ", "\n") }

pub fn main_of(body: Str) -> Program { assemble(main_text(body)) }
