; Counts exam scores in ten buckets, at addresses 0 to 9, and prints how many there were.
; It has a bug: a score of 100 is counted at address 10, which is no bucket.

fn main
scores:
  call read_number
  blt r1, 0, check
  div r1, r1, 10
  load r2, r1
  add r2, r2, 1
  store r1, r2
  add r3, r3, 1       ; r3 counts the scores.
  jmp scores
check:
  call sum_buckets
  bne r1, r3, lost
  out r3
  halt 0
lost:
  halt 1

; Puts the next number in r1, or -1 if there's none.
fn read_number
  set r1, -1
  in r2
  blt r2, 48, done    ; 48 is the digit 0.
  set r1, 0
digits:
  mul r1, r1, 10
  sub r2, r2, 48
  add r1, r1, r2
  in r2
  bge r2, 48, digits
done:
  ret

fn sum_buckets
  set r1, 0
  set r4, 0
buckets:
  load r2, r4
  add r1, r1, r2
  add r4, r4, 1
  blt r4, 10, buckets
  ret
