Values differ at good step 37, bad step 37
  in    main > scores pass 2 > read_number from line 6 > line 26 not taken > digits pass 2
  at    line 32: in r2
  good  r2 = 32
  bad   r2 = 48

Values differ at good step 38, bad step 38
  in    main > scores pass 2 > read_number from line 6 > line 26 not taken > digits pass 2
  at    line 33: bge r2, 48, digits
  good  32 >= 48: not taken
  bad   48 >= 48: taken

The runs part after that step.

Only in the bad run: steps 39 to 43 (5 steps)
  from  line 29: mul r1, r1, 10
  to    line 33: bge r2, 48, digits

They rejoin at good step 39, bad step 44
  in    main > scores pass 2 > read_number from line 6
  at    line 35: ret

Values differ at good step 40, bad step 45
  in    main > scores pass 2
  at    line 7: blt r1, 0, check
  good  10 < 0: not taken
  bad   100 < 0: not taken

The runs part after good step 120, bad step 125
  in    main
  at    line 16: bne r1, r3, lost
  good  3 != 3: not taken
  bad   2 != 3: taken

Only in the good run: steps 121 to 122 (2 steps)
  from  line 17: out r3
  to    line 18: halt 0

Only in the bad run: step 126
  at    line 20: halt 1

The good run exited with 0 after 122 steps: 120 paired, 2 unique.
The bad run exited with 1 after 126 steps: 120 paired, 6 unique.
They part 2 times, and values differ in 17 pairs (3 shown).
