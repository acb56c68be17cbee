fn mistake_in(source: Str) -> Text {
  _ = assemble(source) catch e { return "{e}" }
  "no mistake"
}

test "every kind of instruction" {
  assembled = assemble("""
    fn helper  ; a comment
    top:
      set r15, -7
      sub r1,r2 , 3
      load r0, r1
      store 4, r2
      in r3
      out r3
      nop
      jmp top

    fn main
      call helper
    top:
      blt r1, 9, top
      ret
      halt 1
    """)
  expect assembled.entry == 8
  expect assembled.code == [
    :set(15, :number(-7)),
    :compute(:sub, 1, :register(2), :number(3)),
    :load(0, :register(1)),
    :store(:number(4), :register(2)),
    :input(3),
    :output(:register(3)),
    :nop,
    :jump(0),
    :call(0),
    :branch(:blt, :register(1), :number(9), 9),
    :ret,
    :halt(:number(1)),
  ]
  expect assembled.origins[9]
    == Origin { line: 15, text: "blt r1, 9, top", function: "main", label: "top" }
}

test "two labels in a row have different addresses" {
  assembled = assemble("fn main\nouter:\ninner:\njmp inner\njmp outer")
  expect assembled.code == [:nop, :jump(1), :jump(0)]
  expect assembled.origins.map(origin => origin.label) == ["outer", "inner", ""]
}

test "a mistake is reported with its line" {
  expect mistake_in("") == "there's no function named main"
  expect mistake_in("ret") == "line 1: expected a function, such as `fn main`"
  expect mistake_in("fn main") == "line 1: main has no instructions"
  expect mistake_in("fn f\nfn main\nret") == "line 1: f has no instructions"
  expect mistake_in("fn main\nret\nfn main\nret") == "line 3: main is defined twice"
  expect mistake_in("fn main\na:\nnop\na:\nret") == "line 4: a is defined twice"
  expect mistake_in("fn main\nret\na:\nfn f\nret") == "line 3: no instruction follows a"
  expect mistake_in("fn a b\nret") == "line 1: `a b` isn't a name: use letters, digits and _"
  expect mistake_in("fn f\nnop\nfn main\nret") == "line 2: f has to end with ret, halt or jmp"
  expect mistake_in("fn main\na:\nbeq 0, 0, a") == "line 3: main has to end with ret, halt or jmp"
  expect mistake_in("fn f\na:\nret\nfn main\njmp a") == "line 5: main has no label named a"
  expect mistake_in("fn main\ncall f\nret") == "line 2: there's no function named f"
  expect mistake_in("fn main\nfly") == "line 2: fly isn't an instruction"
  expect mistake_in("fn main\nret 1") == "line 2: ret takes nothing"
  expect mistake_in("fn main\nadd r1, 2") == "line 2: add takes a register and two values"
  expect mistake_in("fn main\nin r16") == "line 2: `r16` isn't a register from r0 to r15"
  expect mistake_in("fn main\nhalt 9223372036854775808")
    == "line 2: `9223372036854775808` isn't a register or a 64-bit number"
}
