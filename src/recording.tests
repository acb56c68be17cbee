// A whole run in memory, for other modules' tests.
import ./plain_machine
import ./program { Program }
import ./run { Ending, Step }

pub data Recording { steps: List<Step>, output: List<Int>, ending: Ending }

pub fn record(loaded: Program, input: [u8], max_steps: Size? = none) -> Recording {
  var steps = List<Step>(), output = List<Int>()
  ending =
    plain_machine.execute(loaded, input, max_steps, step => steps.push(step), n => output.push(n))
  Recording { steps, output, ending }
}
