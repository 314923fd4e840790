test "names stand for addresses, above or below their definitions" {
  source = """
    fn main  ; the first function
      call helper
    again:
      jz r7 again

    fn helper
      set r255 0x01020304
      ret
    """
  expect assemble(source) == [
    Routine { name: "main", code: [4, 11, 0, 1, 0, 7, 7, 5, 0, 1, 0] },
    Routine { name: "helper", code: [8, 255, 4, 3, 2, 1, 3] },
  ]
}

fn mistake_in(source: Str) -> (Int, Problem)? {
  _ = assemble(source) catch e { return (e.line_number, e.problem) }
  none
}

test mistake_in {
  "fn 9lives"              => (1, :bad_name)
  "fn f\n:"                => (2, :bad_name)
  "fn f\n\nf:"             => (3, :repeated_name)
  "ret"                    => (1, :outside_function)
  "fn f\nleap"             => (2, :unknown_op)
  "fn f\nret 1"            => (2, :wrong_operands)
  "fn f\nset r1"           => (2, :wrong_operands)
  "fn f\ngrow r256"        => (2, :bad_register)
  "fn f\ncall g"           => (2, :bad_operand)
  "fn f\nenter 4294967296" => (2, :bad_operand)
}
