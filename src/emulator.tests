import ./samples

fn run_listing(listing: Str, max_steps: Size = 100) -> Outcome {
  run(samples.load(listing), max_steps)
}

fn words_of(dump: Dump) -> List<u32> { dump.bytes.load_le32s(word => word) }

test "a frame is laid out as MACHINE.md says, over what an earlier call left" {
  listing = "fn main, enter 1, set r1 7, store r1 0, call early, set r2 late, callr r2, ret,"
    + "fn early, enter 1, load r3 3, add r3 0xffffffff, fill r3 1, ret,"
    + "fn late, enter 1, set r1 1, grow r1, trap"
  :crashed(:trap, dump) = run_listing(listing) else panic("it traps")
  expect words_of(dump) == [0, 6, 0x7fff_fff8, 0x1001e, 7, 0, 0]
  expect dump.pc == 0x10044 and dump.fp == 0x7fff_ffec
}

fn ending(body: Str) -> Text {
  match run_listing("fn main, enter 0, {body}") {
    :crashed(fault, dump) => "{fault.name} with {words_of(dump).size} words"
    :finished => "finished"
    :still_running => "running"
  }
}

test ending {
  "ret"                                         => "finished"
  "x:, jump x"                                  => "running"
  "jz r0 x, trap, x:, ret"                      => "finished"
  "set r0 1, jz r0 x, trap, x:, ret"            => "trap with 2 words"
  "call f, ret, fn f, enter 0xffffffff, ret"    => "overflow with 3 words"
  "set r0 0x3fffff, grow r0, ret"               => "overflow with 2 words"
  "load r0 2, ret"                              => "bad_access with 2 words"
  "fill r0 3, ret"                              => "bad_access with 2 words"
  "callr r0, ret"                               => "bad_pointer with 2 words"
  "x:, set r0 x, callr r0, ret"                 => "bad_pointer with 2 words"
  "set r0 main, fill r0 2, ret"                 => "bad_return with 2 words"
  "call f, ret, fn f, enter 0, store r0 1, ret" => "bad_return with 4 words"
  "call f, ret, fn f, enter 0, store r0 0, ret" => "bad_frame_link with 2 words"
}

type Words = u8 where it <= 6
type Action = fill(Words) | grow(Words) | call

test "a crash takes a step for each word that's filled, and one for anything else" (
  actions: List<Action>,
) {
  // These count main's `enter`, and the instruction that crashes.
  var body = "", steps: Size = 2, depth = 2, expected = Fault.trap
  for action in actions {
    match action {
      :fill(words) => {
        body.add("fill r0 {words},")
        if words > depth {
          expected = :bad_access
          break
        }

        steps += max(words, 1)
      }
      :grow(words) => {
        body.add("set r1 {words}, grow r1,")
        depth += words
        steps += 2
      }
      :call => {
        body.add("call f,")
        steps += 3 + 7  // These are `call`, `enter` and `ret`, and the words that f fills.
      }
    }
  }

  listing = "fn main, enter 0, {body} trap, fn f, enter 9, fill r0 7, ret"
  for too_few in max(steps - 10, 0)..steps {
    expect run_listing(listing, too_few) is :still_running
  }

  expect run_listing(listing, steps) is :crashed(fault, dump)
    and fault == expected
    and words_of(dump).size == depth
}
