Link 1 at good step 37, bad step 37
  in    main > scores pass 2 > read_number from line 6 > line 26 not taken > digits pass 2
  at    line 32: in r2
  good  r2 = 32
  bad   r2 = 48

Link 2 at good step 38, bad step 38
  in    main > scores pass 2 > read_number from line 6 > line 26 not taken > digits pass 2
  at    line 33: bge r2, 48, digits
  good  32 >= 48: not taken
  bad   48 >= 48: taken

Link 3 at good step 41, bad step 46
  in    main > scores pass 2 > line 7 not taken
  at    line 8: div r1, r1, 10
  good  r1 = 1
  bad   r1 = 10

Link 4 at good step 44, bad step 49
  in    main > scores pass 2 > line 7 not taken
  at    line 11: store r1, r2
  good  1 to address 1
  bad   1 to address 10

Link 5 at good step 83, bad step 88
  in    main > sum_buckets from line 15 > buckets pass 2
  at    line 41: load r2, r4
  good  r2 = 1 from address 1
  bad   r2 = 0 from address 1

Link 6 at good step 84, bad step 89
  in    main > sum_buckets from line 15 > buckets pass 2
  at    line 42: add r1, r1, r2
  good  r1 = 1
  bad   r1 = 0

Link 15 at good step 120, bad step 125
  in    main
  at    line 16: bne r1, r3, lost
  good  3 != 3: not taken
  bad   2 != 3: taken

The good run exited with 0 after 122 steps.
The bad run exited with 1 after 126 steps.
The chain has 15 links (7 shown), and starts at byte 6 of the good input and byte 6 of the bad.
