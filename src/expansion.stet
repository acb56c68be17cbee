// Prints the steps of unique stretches, for `diff --expand`.
//
// A heading comes before its steps, but isn't known until the last of them, and there may be too
// many to hold. So they're read from the trace again, behind the aligner, which has checked them.
import ./align { Side }
import ./cursor { Cursor }
import ./lookup { Files, Reread }
import ./ops { Code }
import ./phrases { Phrases }
import ./program { Program }

const indent = "  "

pub type Expander { good: Reread, bad: Reread, row: List<u8> = [] }

// The files have to stay open for as long as it's used.
pub fn Expander.new(loaded: Program, files: Files) -> Expander {
  Expander { good: Reread(loaded, files.good), bad: Reread(loaded, files.bad) }
}

// Each run's stretches have to come in order.
pub fn Expander.print(
  edit self,
  code: Code,
  words: Phrases,
  side: Side,
  first_step: Int,
  last_step: Int,
) {
  // It makes as many lines as the stretch has steps, each with the number that the cursor went to.
  claim if succeeds {
    Phrases.put_row.calls.size == max(last_step - first_step + 1, 0)
  }

  claim before Phrases.put_row(_, _, row_number, _, row_step) {
    first_step <= row_number <= last_step
      and last Cursor.go_to(number: row_number) returned some(found)
      and found == row_step
  }

  edit run = if side is :good { @good } else { @bad }
  for number in first_step..=last_step {
    step = run.go_to(code, number)
    @row.clear()
    @row.extend(indent)
    words.put_row(edit @row, number, run.cursor.around(), step)
    Stdout.write(@row)
  }
}
