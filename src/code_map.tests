import random { Rng }
import /bench/workload { Workload }
import ./assembler { assemble }
import ./image { Routine }
import ./layout { Malformed }
import ./machine { Instruction, Op, code_start }
import ./program { Program }
import ./samples

// The map and the plain loader have to refuse the same images, and agree about the rest.
fn check_against_plain(bytes: [u8]) {
  file = Source.memory(bytes)
  plain = program.load(image.decode(bytes)) catch _ {
    expect CodeMap.read(file) fails Malformed {}
    return
  }

  map = CodeMap.read(file)
  expect map.layout.function_count == plain.functions.size
  expect map.max_frame_words == plain.functions.map(each => each.frame_words).max()
  for index, expected in plain.functions {
    function = u32(index)
    expect map.name(function) == expected.name.bytes and map.start(function) == expected.start
    expect map.frame_words(function) == expected.frame_words
    expect map.can_grow(function) == expected.can_grow
    expect map.can_reach(:pointer, function) == plain.can_reach(:pointer, function)
    for other in 0..min(plain.functions.size, 8) {
      expect map.can_call(function, u32(other)) == plain.can_call(function, u32(other))
    }

    for offset in 0..min(expected.code.size, 20) {
      for address in [expected.start + offset, expected.start + expected.code.size - 1 - offset] {
        expect map.instruction_at(file, u32(address)) == plain.function_at(u32(address))
      }
    }
  }

  var calls = List<(u32, Call)>()
  for address in code_start - 2..map.layout.code_end() + 2 {
    if map.call_before(address) is some(call) { calls.push((address, call)) }
  }

  expect calls == plain.calls.map(
    call => (call.return_address, Call { caller: call.caller, callee: call.callee })
  )
}

// Any valid program, of instructions whose operands often look like other instructions.
fn any_routines(edit rng: Rng, count: Size, max_length: Size) -> List<Routine> {
  var source = ""
  for function in 0..count {
    source.add("fn f{function}\nenter {rng.choice([0, 4, 0x0404_0404, 0xffff_ffff]) else 0}\n")
    length = 1 + rng.below(max_length)
    favorite = rng.choice(Op.all) else :trap
    for line in 0..length {
      var op = if rng.chance(0.5) { favorite } else { rng.choice(Op.all) else :trap }
      if op is :enter or line + 1 == length { op = rng.choice([Op.ret, :jump, :trap]) else :trap }
      operand = match op {
        :jump | :jz => "l{function}_{rng.below(length)}"
        :call => "f{rng.below(count)}"
        _ if rng.chance(0.1) => "f{rng.below(count)}"
        _ if rng.chance(0.1) => "l{function}_{rng.below(length)}"
        else => "{u32.wrap(rng.next()) & 0x0f0f_0f0f}"
      }

      source.add("l{function}_{line}:\n{op.name}")
      if op.has_register { source.add(" r{rng.below(14)}") }
      source.add(if op.has_operand { " {operand}\n" } else { "\n" })
    }
  }

  assemble(source)
}

test "any valid program is mapped as the plain loader reads it" (seed: u32) {
  var rng = random.new(seed)
  (count, max_length) = rng.choice([(1, 5), (3, 20), (20, 20), (256, 3), (520, 4), (2, 1500)])
    else panic("there are six")
  routines = any_routines(edit rng, count, max_length)
  expect program.load(routines) succeeds
  check_against_plain(image.encode(routines))
}

test "a damaged program is refused just when the plain loader refuses it" (seed: u32) {
  var rng = random.new(seed)
  sound = image.encode(any_routines(edit rng, 1 + rng.below(6), 8))
  for _ in 0..30 {
    var bytes = copy sound
    at = rng.below(bytes.size)
    bytes[at] = match rng.below(4) {
      0 => u8(rng.below(256))
      1 => bytes[at] +% u8(rng.below(13)) -% 6
      else => u8(rng.below(14))
    }

    check_against_plain(bytes)
  }
}

test "a function with very many calls, close together" {
  calls = each("callr r0\n", "call g\n", "call g\ncallr r0\ntrap\n").repeat(each(256, 257, 2100))
  source = "fn f\nenter 0\n{calls}ret\nfn g\nenter 0\nset r0 h\nret\nfn h\nenter 0\ncall f\nret"
  check_against_plain(image.encode(assemble(source)))
}

test "a function whose code is too short to be one is refused" (code: [u8; 7], size: u8) {
  var routines = assemble("fn f\nenter 0\nret")
  routines.insert(size % 2, Routine { name: "g", code: concat([[1], code])[..size / 2 % 9] })
  check_against_plain(image.encode(routines))
}

test "each rule about a function's flow is enforced" {
  body = each(
    "ret",
    "enter 0,enter 0,ret",
    "enter 0,call f",
    "enter 0,jump f",
    "enter 0,jump g",
    "enter 0,jz r0 g,ret",
    "enter 0,jump y",
    "enter 0,jump 0x10006",
    "enter 0,jump 0",
    "enter 0,jump 0x10011",
    "enter 0,x:,jz r0 x,jump x",
  )
  source = samples.assembly("fn f,{body},fn g,enter 0,y:,ret")
  check_against_plain(image.encode(assemble(source)))
}

test "a call to an address outside the code is refused" {
  target = each(0, 0xffff, 0x1000a, 0x1000b, 0xffff_fffe, 0xffff_ffff)
  check_against_plain(image.encode(assemble("fn f\nenter 0\ncall {target}\nret")))
}

test "a small copy of the timed program" {
  var rng = random.new(1)
  check_against_plain(image.encode(Workload(edit rng, 700).routines))
}
