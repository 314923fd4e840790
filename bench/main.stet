// Writes the batch that the command is timed on: one program, and 25 of its crashes.
import cli
import io
import random
import /src/image
import /src/machine { address_text }
import ./workload { Workload }

const junk_spacing = 20_000

// Writes an image, its stacks, and a list of them with their registers.
data Options { folder: cli.File }

Options is cli.Cli { folder as "FOLDER" }

fn main() -> u8 {
  options = cli.read<Options>("bench") catch e { return cli.report(e) }
  folder = options.folder.path()
  var rng = random.new(1), crashes = ""
  made = Workload(edit rng, 50_000)
  io.make_folders(folder)
  io.save("{folder}/image", image.encode(made.routines))
  for number in 0..25 {
    words = if number < 20 { 1 << 14 } else { machine.stack_words }
    dump = made.dump(edit rng, if number < 24 { :varied } else { :runaway }, words, junk_spacing)
    io.save("{folder}/{number}.stack", dump.bytes)
    crashes.add("{number} {address_text(dump.pc)} {address_text(dump.fp)}\n")
  }

  io.save("{folder}/crashes", crashes)
  0
}
