// The labels of two runs' current steps, and which of them comes first.
import ./flow { Flow }
import ./label { Label }
import ./program { Address }

// Whose step comes first, or `both` if they have the same label.
pub type Turn = good | bad | both

// The first `shared` parts of the labels are known to be equal. Comparing starts from there, so it
// takes no longer when the calls are a million deep.
pub type Positions { pub readonly good: Label, pub readonly bad: Label, shared: Size }
  claim @shared <= @good.parts.size and @shared <= @bad.parts.size
  claim @good.parts[..@shared] == @bad.parts[..@shared]

pub fn Positions.new() -> Positions { Positions { good: Label {}, bad: Label {}, shared: 0 } }

pub inline fn Positions.move_good(edit self, paths: Flow, next: Address) {
  kept = @good.move_to(paths, next)
  @shared = min(@shared, kept)
}

pub fn Positions.move_bad(edit self, paths: Flow, next: Address) {
  kept = @bad.move_to(paths, next)
  @shared = min(@shared, kept)
}

// Gives the bad run the good run's label, by copying just the parts that may differ.
pub fn Positions.bring_bad_to_good(edit self) {
  claim @bad == old @good and @good == old @good

  @bad.parts.truncate(@shared)
  @bad.parts.extend(@good.parts[@shared..])
  @shared = @good.parts.size
}

pub fn Positions.turn(edit self, paths: Flow) -> Turn {
  claim (result is :both) == (@good == @bad)
  claim @good == old @good and @bad == old @bad

  while @shared < @good.parts.size and @shared < @bad.parts.size {
    good = @good.parts[@shared]
    bad = @bad.parts[@shared]
    if good != bad {
      return if good.is_before(bad, paths) { :good } else { :bad }
    }

    @shared += 1
  }

  // If one label is longer, the other is a call that it's inside.
  if @shared < @bad.parts.size { :good } else if @shared < @good.parts.size { :bad } else { :both }
}
