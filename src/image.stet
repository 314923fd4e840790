// The file format of a program, which MACHINE.md describes.
must not panic

import cursor

pub const magic = "SSR1"

// Names are printed in reports, so they can't hold anything that a terminal would act on.
pub type Name = Text where is_name(it)

// A function's name and machine code. An image is a list of these, in the order they're loaded.
pub data Routine { name: Name, code: List<u8> }

pub table Damaged | message: Str {
  not_an_image    | "this isn't a program image"
  cut_short       | "the program image is cut short"
  bad_name        | "the program image has an invalid function name"
}

pub fn is_name(text: Str) -> Bool {
  first = text.get(0) else return false
  not first.is_digit() and text.bytes.all(c => c.is_letter() or c.is_digit() or c == '_')
}

pub fn encode(routines: [Routine]) -> List<u8> {
  var bytes = copy magic.bytes
  bytes.put_le64(u64(routines.size))
  for routine in routines {
    put_field(edit bytes, routine.name)
    put_field(edit bytes, routine.code)
  }

  bytes
}

fn put_field(edit bytes: List<u8>, field: [u8]) {
  bytes.put_le64(u64(field.size))
  bytes.extend(field)
}

pub fn decode(bytes: [u8]) -> List<Routine> {
  var input = cursor.new(bytes.strip_prefix(magic) else fail Damaged.not_an_image)
  var routines = List<Routine>()
  {
    count = read_size(edit input)
    for _ in 0..count { routines.push(read_routine(edit input)) }
  } catch cursor.Error(_) {
    fail Damaged.cut_short
  }

  if not input.is_at_end() { fail Damaged.not_an_image }
  routines
}

fn read_routine(edit input: cursor.Cursor) -> Routine {
  name_size = read_size(edit input)
  text = input.bytes(name_size).utf8() else fail Damaged.bad_name
  name = Name.of(text) else fail Damaged.bad_name
  code_size = read_size(edit input)
  Routine { name, code: input.bytes(code_size) }
}

fn read_size(edit input: cursor.Cursor) -> Size {
  Size.of(input.le64()) else fail Damaged.cut_short
}
