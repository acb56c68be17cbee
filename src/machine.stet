// The invented machine's memory and arithmetic.
import ./program { Operator }

pub const memory_words = 1 << 20

// The machine's arithmetic wraps, and a shift uses the low six bits of its count.
pub inline fn compute(operator: Operator, a: Int, b: Int) -> Int? {
  claim never panics
  claim (result is none) == (b == 0 and operator is :div | :rem)

  match operator {
    :add => a +% b
    :sub => a -% b
    :mul => a *% b
    :div | :rem if b == 0 => none
    :div => if b == -1 { 0 -% a } else { a / b }
    :rem => if b == -1 { 0 } else { a % b }
    :band => a & b
    :bor => a | b
    :bxor => a ^ b
    :shl => a <<% (b & 63)
    :shr => a >> (b & 63)
  }
}
