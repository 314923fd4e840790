# The machine
Words and addresses have 32 bits, and are little-endian. The registers are `pc`, `sp`, `fp` and `r0`
to `r255`. Code is loaded at 0x00010000. The stack has 16 MiB, and grows down from 0x80000000.

## Instructions
An instruction is an opcode byte, then a register byte if it has an R, and then a word if it has an
N or an A. So it takes 1, 2, 5 or 6 bytes, and the bytes of an operand can look like a call.

| Opcode | Instruction | What it does |
|-|-|-|
| 00 | `trap` | Crashes |
| 01 | `enter N` | Pushes `fp`, sets `fp` to `sp`, and reserves N words without clearing them |
| 02 | `grow R` | Reserves R more words, as `alloca` does |
| 03 | `ret` | Sets `sp` to `fp`, pops `fp`, and pops `pc` |
| 04 | `call A` | Pushes the address of the next instruction, and goes to the function at A |
| 05 | `callr R` | The same, for the function whose address is in R |
| 06 | `jump A` | Goes to A |
| 07 | `jz R A` | Goes to A if R is 0 |
| 08 | `set R N` | Sets R to N. If N is a function's address, that function's address is *taken* |
| 09 | `add R N` | Adds N to R, and wraps |
| 0a | `load R N` | Reads the word that's N words above `sp` |
| 0b | `store R N` | Writes that word, even if it's outside the frame |
| 0c | `fill R N` | Writes R to N words from `sp` up, even if they're outside the frame |

A function starts with its only `enter`, and ends with `ret`, `jump` or `trap`. A jump goes to an
instruction in its own function, after the `enter`. A program that breaks these rules is refused.

## Frames
    higher addresses   return address    pushed by the caller's `call`
                       frame link        the caller's fp. This frame's fp points here
                       N words           from `enter N`
    lower addresses    more words        from `grow`, if the function has one

So a frame takes N + 2 words, or more if it grows. The machine starts by calling the first function,
with every register but `sp` at 0, and a return address of 0. That word is the *base* of the stack.

A program crashes at a `trap`, if it goes outside the stack, if `callr` isn't given a function's
address, or if `ret` finds that `fp` isn't at a word from `sp` up to just below the base, or that the
return address is bad. At the base that has to be 0, which ends the program, and elsewhere an
instruction has to start there. The instruction that crashes changes nothing.

## Stack dumps
A dump is the raw bytes of memory from `sp` up, with no header.

## Program images
An image has the bytes `SSR1`, the number of functions, and then for each function the size of its
name, its name, the size of its code, and its code. Those numbers take 8 bytes each. A name has ASCII
letters, digits and underscores, and doesn't start with a digit. The functions are loaded one after
another.

## Assembly
A line has `fn NAME` to start a function, `NAME:` for a label, or an instruction as it's written above.
An N or an A is a decimal number, a hexadecimal one after `0x`, or the name of a function or a label.
Each name is defined once in a file. A comment starts with `;`.
