// Makes a large random program, and damaged stacks for it, without running anything.
import random { Rng }
import /src/emulator { Dump }
import /src/image { Routine }
import /src/machine { Instruction, code_start, stack_top, word_size }

// The callee is none for a call through a pointer.
data Site { return_address: u32, callee: Size? }

data Plan { locals: Size, can_grow: Bool, start: Size = 0, body: List<Instruction> = [] }

pub type Workload {
  pub readonly routines: List<Routine>,
  plans: List<Plan>,
  sites: List<List<Site>>,
  taken: List<Size>,
}

// A runaway recursion goes through functions 1, 2 and 3.
pub type Shape = varied | runaway

pub fn Workload.new(edit rng: Rng, function_count: Size) -> Workload {
  require function_count >= 4

  var plans = List<Plan>(), start: Size = code_start
  for function in 0..function_count {
    var plan = plan_function(edit rng, function, function_count)
    plan.start = start
    start += plan.body.sum(instruction => instruction.op.size())
    plans.push(plan)
  }

  var made = Workload { routines: [], plans, sites: [], taken: [] }
  for function in 0..function_count { made.encode(function) }
  made
}

// Until it's encoded, a `call` or a `set r1` holds a function's number in place of its address.
fn plan_function(edit rng: Rng, function: Size, function_count: Size) -> Plan {
  is_recursive = 1 <= function <= 3
  locals = if is_recursive {
    2 * function
  } else {
    rng.below(if rng.chance(0.1) { 499 } else { 65 })
  }

  var plan = Plan { locals, can_grow: not is_recursive and rng.chance(0.03) }
  plan.body.push(Instruction { op: :enter, operand: u32(locals) })
  if plan.can_grow { plan.body.push(Instruction { op: :grow }) }
  if function <= 3 {
    plan.body.push(Instruction { op: :call, operand: u32(function % 3 + 1) })
  }

  for _ in 0..rng.between(1, 15) {
    for _ in 0..rng.below(6) {
      op = rng.choice([machine.Op.set, :add, :load, :store, :load, :store, :jz]) else panic("seven")
      plan.body.push(Instruction { op, register: 2, operand: u32(rng.below(64)) })
    }

    callee = u32(rng.between(1, function_count - 1))
    if rng.chance(0.1) {
      plan.body.push(Instruction { op: :set, register: 1, operand: callee })
      plan.body.push(Instruction { op: :callr, register: 1 })
    } else {
      plan.body.push(Instruction { op: :call, operand: callee })
    }
  }

  plan.body.push(Instruction { op: :ret })
  plan
}

fn Workload.encode(edit self, function: Size) {
  Plan { start, body, .. } = @plans[function]
  last_address = start + body.sum(instruction => instruction.op.size()) - 1
  var code = List<u8>(), sites = List<Site>()
  for planned in body {
    is_taken = planned.op is :set and planned.register == 1
    if is_taken { @taken.push(planned.operand) }

    operand = if is_taken or planned.op is :call {
      u32(@plans[planned.operand].start)
    } else if planned.op is :jz {
      u32(last_address)
    } else {
      planned.operand
    }

    Instruction { ..planned, operand }.encode(edit code)
    if planned.op is :call | :callr {
      callee: Size? = if planned.op is :call { planned.operand } else { none }
      sites.push(Site { return_address: u32(start + code.size), callee })
    }
  }

  @routines.push(Routine { name: "function_{function}", code })
  @sites.push(sites)
}

// Makes calls until the next frame wouldn't fit. A run of 64 words is then overwritten about once
// in every `junk_spacing` words.
pub fn Workload.dump(
  self,
  edit rng: Rng,
  shape: Shape,
  max_words: Size,
  junk_spacing: Size,
) -> Dump {
  var words: List<u32> = [0], function: Size = 0, fp: u32 = 0, site: Site? = none
  loop {
    plan = @plans[function]
    locals = plan.locals + if plan.can_grow { rng.below(32) } else { 0 }
    if site is some(call) {
      if words.size + locals + machine.frame_overhead > max_words { break }
      words.push(call.return_address)
    }

    words.push(fp)
    fp = u32(stack_top - words.size * word_size)
    for _ in 0..locals { words.push(@local_word(edit rng)) }

    sites = @sites[function]
    next = sites[if shape is :runaway { 0 } else { rng.below(sites.size) }]
    function = next.callee else (rng.choice(@taken) else panic("each `callr` follows a `set`"))
    site = next
  }

  for first in 0..words.size {
    if rng.below(junk_spacing) > 0 { continue }
    for edit word in words[first..].first_items(64) { word = u32.wrap(rng.next()) }
  }

  last_call = site else panic("the loop only ends at a call")
  pc = last_call.return_address - if last_call.callee is none { 2 } else { 5 }
  var bytes = List<u8>()
  for word in reverse words { bytes.put_le32(word) }
  Dump { bytes, pc, fp }
}

// A leftover return address, a small number or noise.
fn Workload.local_word(self, edit rng: Rng) -> u32 {
  if rng.chance(0.1) {
    sites = @sites[rng.below(@sites.size)]
    sites[rng.below(sites.size)].return_address
  } else if rng.chance(0.5) {
    u32(rng.below(1000))
  } else {
    u32.wrap(rng.next())
  }
}
