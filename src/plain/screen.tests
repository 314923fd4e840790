// Finds the words of a stack that directly follow a call instruction.
import ../program { Program }
import ./stack { Stack }

// A word that may be a return address. Its call is a position in Program.calls.
pub data Candidate { slot: u32, call: u32 }

// Returns the candidates in order of slot. The base isn't one, since no call pushed it.
pub fn screen(program: Program, stack: Stack) -> List<Candidate> {
  var candidates = List<Candidate>()
  for slot in 0..min(stack.word_count(), stack.base_slot()) {
    word = stack.word(slot)
    call = program.calls.partition_point(each => each.return_address < word)
    if program.calls.get(call)?.return_address == word {
      candidates.push(Candidate { slot: u32(slot), call: u32(call) })
    }
  }

  candidates
}
