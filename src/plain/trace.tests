// The modules in this folder are the plain version of `trace`, which keeps everything in memory and
// does one thing at a time. The tests compare the command's reports with this one's.
import ../program { Program }
import ./stack { Stack }
import ./recovery
import ./report { Report }

pub fn report_text(
  program: Program,
  stack: Stack,
  max_alternatives: u8 = 3,
  max_paths: u8 = 0,
) -> Text {
  var text = ""
  found = recovery.recover(program, stack, max_alternatives)
  var writer = Report { program, stack, max_paths }
  writer.write(found, line => text.add("{line}\n"))
  text
}
