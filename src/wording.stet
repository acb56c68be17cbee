// How the parts of a run are put into words.
import ./program { Program }
import ./run { Ending }

pub fn ending_text(loaded: Program, steps: Int, ending: Ending) -> Text {
  length = steps.with_noun("step")
  match ending {
    :exited(status) => "exited with {status} after {length}"
    :stopped(stop, address) => {
      "{stop.message} at line {loaded.origins[address].line} after {length}"
    }
  }
}
