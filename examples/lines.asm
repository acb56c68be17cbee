; Reads lines of numbers. It sorts each line, and prints its hash and its greatest common divisor.

fn main
lines:
  call read_line
  beq r10, 0, done
  call sort
  call hash
  call gcd_of_line
  out r11
  out r12
  add r13, r13, 1     ; r13 counts the lines.
  jmp lines
done:
  out r13
  halt 0

; Puts the line's numbers at address 0, and their count in r10.
fn read_line
  set r10, 0
numbers:
  call read_number
  blt r1, 0, done
  store r10, r1
  add r10, r10, 1
  beq r2, 32, numbers
done:
  ret

; Puts the next number in r1, or -1 if there's none, and the byte after it in r2.
fn read_number
  set r1, -1
  in r2
  blt r2, 48, done
  set r1, 0
digits:
  mul r1, r1, 10
  sub r2, r2, 48
  add r1, r1, r2
  in r2
  bge r2, 48, digits
done:
  ret

fn sort
  set r3, 1
items:
  bge r3, r10, done
  load r4, r3
  set r5, r3
shifts:
  ble r5, 0, place
  sub r6, r5, 1
  load r7, r6
  ble r7, r4, place
  store r5, r7
  set r5, r6
  jmp shifts
place:
  store r5, r4
  add r3, r3, 1
  jmp items
done:
  ret

fn hash
  set r11, 17
  set r3, 0
items:
  load r4, r3
  mul r11, r11, 31
  bxor r11, r11, r4
  rem r11, r11, 1000000007
  add r3, r3, 1
  blt r3, r10, items
  ret

fn gcd_of_line
  set r12, 0
  set r3, 0
items:
  load r4, r3
  call gcd
  add r3, r3, 1
  blt r3, r10, items
  ret

; Replaces r12 with the gcd of r12 and r4.
fn gcd
  beq r4, 0, done
  rem r5, r12, r4
  set r12, r4
  set r4, r5
  call gcd
done:
  ret
