import random
import ./assembler { assemble }
import ./inputs { Inputs }
import ./plain/stack as plain
import ./program { Program }

fn plain_screen(loaded: Program, words: [u32]) -> List<Candidate> {
  var candidates = List<Candidate>()
  for slot, word in words {
    for call in loaded.calls {
      if call.return_address == word {
        found = Call { caller: call.caller, callee: call.callee }
        candidates.push(Candidate {
          slot: u32(slot),
          address: word,
          frame_link: words.get(slot - 1) else 0,
          call: found,
        })
      }
    }
  }

  candidates
}

test "screening matches testing every word against every call" (seed: u32, size: u8) {
  var rng = random.new(seed), source = "fn main\nenter 0\n"
  pieces: List<Text> = ["call main\n", "callr r0\n", "set r4 main\n", "trap\n".repeat(70)]
  for _ in 0..rng.below(30) { source.add(pieces[rng.below(pieces.size)]) }
  loaded = program.load(assemble(source + "ret"))

  var words = List<u32>(), bytes = List<u8>()
  for _ in 0..=size {
    words.push(match rng.below(4) {
      0 => u32.wrap(rng.next())
      1 => u32(code_start - 8 + rng.below(loaded.functions[0].code.size + 80))
      else => rng.choice(loaded.calls)?.return_address else 0
    })
  }

  for word in words { bytes.put_le32(word) }
  expect Inputs(loaded, plain.Stack(bytes)).candidates() == plain_screen(loaded, words[..size])

  Inputs { map, stack, dump } = Inputs(loaded, plain.Stack(bytes, sp: 0x7f00_0000))
  cut = rng.below(words.size + 1)
  expect screen(map, stack, dump, 0, cut) + screen(map, stack, dump, cut, words.size)
    == plain_screen(loaded, words)
}
