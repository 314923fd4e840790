import ./assembler { assemble }

const sample = """
  fn main
    enter 3
    set r1 handler
    callr r1
    call helper
    ret
  fn helper
    enter 0
    set r4 0x00010000  ; From its second byte, this reads as `call main`.
    add r5 5           ; And this has the bytes of `callr`.
    grow r1
    ret
  fn handler
    enter 1
    trap
  """

test "only real calls are found" {
  expect load(assemble(sample)).calls == [
    Call { caller: 0, offset: 11, return_address: 0x1000d, callee: :pointer },
    Call { caller: 0, offset: 13, return_address: 0x10012, callee: :named(1) },
  ]
}

test "frame sizes come from the code" {
  expect load(assemble(sample)).functions.map(f => (f.start, f.frame_words, f.can_grow))
    == [(0x10000, 5, false), (0x10013, 2, true), (0x10027, 3, false)]
}

test "a pointer can only reach a function whose address is taken" {
  program = load(assemble(sample))
  expect program.can_reach(:pointer, 2) and not program.can_reach(:pointer, 1)
  expect program.can_call(0, 1) and program.can_call(0, 2)
  expect not program.can_call(1, 0) and not program.can_call(1, 2)
}

fn owner(address: u32) -> u32? { load(assemble(sample)).function_at(address) }

test owner {
  0xffff  => none
  0x10000 => 0
  0x10001 => none
  0x10012 => 0
  0x10013 => 1
  0x1002c => 2
  0x1002d => none
}

fn problem_in(source: Str) -> (Int, Problem)? {
  _ = load(assemble(source)) catch Invalid(e) { return (e.address - code_start, e.problem) }
  none
}

test problem_in {
  ""                               => (0, :no_functions)
  "fn f"                           => (0, :misplaced_enter)
  "fn f\nret"                      => (0, :misplaced_enter)
  "fn f\nenter 0\nenter 0\nret"    => (5, :misplaced_enter)
  "fn f\nenter 0\ncall f"          => (5, :runs_off_end)
  "fn f\nenter 0\nx:\ncall x\nret" => (5, :bad_call)
  "fn f\nenter 0\njump f"          => (5, :bad_jump)
  "fn f\nenter 0\njump 0x10006"    => (5, :bad_jump)
  "fn f\nenter 0\nx:\nret\nfn g\nenter 0\njump x" => (11, :bad_jump)
  "fn f\nenter 0\nx:\njump x"      => none
}

test "code that can't be decoded is refused" {
  code: List<u8> = [1, 0, 0, 0, 0, each(0xff, 4)]
  expect load([Routine { name: "f", code }]) fails Invalid {
    address: 0x10005,
    problem: :bad_instruction,
  }
}
