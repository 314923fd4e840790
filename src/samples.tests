// Lets a test write a small program on a line or two.
import ./assembler
import ./program { Program }

// Returns the assembly for a listing, in which a comma stands for a line break.
pub fn assembly(listing: Str) -> Text { listing.replace(",", "\n") }

pub fn load(listing: Str) -> Program { program.load(assembler.assemble(assembly(listing))) }
