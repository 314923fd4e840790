# Reviews

## 2027-01-07, after `--hide`
**No bug found.** The cases at the end are for the owner to decide.

### What I tried
- 42,000 crashes of random programs, against an emulator and a slow search written for this review. They had
  junk, lost return addresses, lost links, forged addresses and cuts, with and without each register. The scores,
  the marks, the paths through 58,000 gaps and every report with `--hide` came out as expected.
- 1,900 chains of up to 20,000 frames, with folds, gaps and hidden stretches across pages, in images of up to
  2,000 functions, with names of up to 70,000 letters.
- 22,000 damaged, cut and doubled images. `trace` and `crash` refused the same ones, and neither panicked.
- Pipes, links, swapped files, a dump replaced or rewritten while it's read, a full disk, odd options and names,
  and assembly with CRLF or a BOM.
- A 16 MiB stack through two million functions, which takes 0.4 s, and the slow cases below.

### For the owner to decide
In the programs here, a comma stands for a new line. Each is traced with the registers that `crash` prints.

1. **An overrun that writes a function's address can leave a false frame with no mark.** `b` overruns its buffer,
   and returns into `handler`:

       fn main,enter 0,call setup,set r1 a,callr r1,ret,fn setup,enter 2,set r1 idle,callr r1,ret,
       fn idle,enter 0,ret,fn a,enter 3,call b,ret,fn b,enter 2,set r1 handler,fill r1 4,ret,
       fn handler,enter 1,trap

   The report has `#1 setup+0xd` with no mark, as the caller of `handler`, and no close alternative. But `setup`
   had returned before `a` was called. That return address is a leftover, which the damage didn't touch. I don't
   count it, since rule 4 excepts damage that "forged an address that fits". Should that cover any address in
   the code that a `ret` follows?
2. **The same overrun can get the true `--pc` ignored.**

       fn main,enter 0,call a,ret,fn a,enter 3,call b,ret,fn b,enter 2,set r1 handler,fill r1 4,ret,
       fn handler,enter 1,trap

   The report says `Ignored pc 0x0001002d, since its frame doesn't fit this stack.`, and never names `handler`,
   which crashed. NOTES.md allows that. Should the report still say which function that pc is in?
3. **Calls to computed addresses can drop nearly all of an undamaged stack.**

       fn main,enter 0,set r9 1000,call eval,ret,fn eval,enter 1,set r1 op_nop,add r1 6,callr r1,ret,
       fn op_nop,enter 0,ret,fn op_add,enter 2,add r9 0xffffffff,jz r9 die,call eval,ret,die:,trap

   There are 2,001 live frames, with every link intact. The best chain has 3 frames and one gap, and calls the
   other 1,998 leftovers. NOTES.md says "a few frames between two such gaps", but a recursion adds those up.
4. **A cut dump often brings no warning without `--fp`.** With just `--pc 0x1007c`, 20 of the 42 cuts of
   demo/server.asm's dump bring none. Losing only the last word takes away every frame but the crash's. And a
   dump that's cut partway through a word is refused, even with `--sp`.
5. **`--hide` can hide a sign of damage.** With `--hide copy_name,parse_header,handle_request`, the demo's
   report no longer says that a return address was lost. All that's left is `#0 to #2 hidden  [guessed]`. That
   mark, and a gap under a hidden frame, aren't in the ticket, and are still the open question in NOTES.md.
6. **`--hide a --hide b` hides only `b`,** and doesn't say so.
7. **`trace` has no limit on time or memory.**
   - A 16 MiB recursion whose frames can grow, with no frame links, took 44 s and 11 GB with `--alternatives 255`.
   - test/dense.sh's crowds of 1,000, with 10,000 calls in each lost function, took 74 s with no options.
   - One gap of 1,024 words, in 200,000 functions with 7 calls each, took 4 s and 826 MB with `--paths 3`.
   - A 2 GB file of zeros, given as the image, took 4 GB before it was refused.
