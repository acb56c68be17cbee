fn main  ; Runs on the bytes 0 and 1 part 100,000 times, a million calls deep.
  in r9
  call down
  ret
fn down
  add r1, r1, 1
  beq r1, 1000000, bottom
  call down
  ret
bottom:
  beq r9, 0, skip
  nop
skip:
  add r2, r2, 1
  blt r2, 100000, bottom
  ret
