# Reviews

## 2027-01-07, after `--hide`
**No bug found.** The cases at the end are for the owner to decide.

### What I tried
- 42,000 crashes of random programs, against an emulator and a slow search written for this review. They had
  junk, lost return addresses, lost links, forged addresses and cuts, with and without each register. The scores,
  the marks, the paths through 58,000 gaps and every report with `--hide` came out as expected.
- 1,900 chains of up to 20,000 frames, with folds, gaps and hidden stretches across pages, in images of up to
  2,000 functions, with names of up to 70,000 letters.
- 22,000 damaged, cut and doubled images. `trace` and `crash` refused the same ones, and neither panicked.
- Pipes, links, swapped files, a dump replaced or rewritten while it's read, a full disk, odd options and names,
  and assembly with CRLF or a BOM.
- A 16 MiB stack through two million functions, which takes 0.4 s, and the slow cases below.

### For the owner to decide
In the programs here, a comma stands for a new line. Each is traced with the registers that `crash` prints.

1. **An overrun that writes a function's address can leave a false frame with no mark.** `b` overruns its buffer,
   and returns into `handler`:

       fn main,enter 0,call setup,set r1 a,callr r1,ret,fn setup,enter 2,set r1 idle,callr r1,ret,
       fn idle,enter 0,ret,fn a,enter 3,call b,ret,fn b,enter 2,set r1 handler,fill r1 4,ret,
       fn handler,enter 1,trap

   The report has `#1 setup+0xd` with no mark, as the caller of `handler`, and no close alternative. But `setup`
   had returned before `a` was called. That return address is a leftover, which the damage didn't touch. I don't
   count it, since rule 4 excepts damage that "forged an address that fits". Should that cover any address in
   the code that a `ret` follows?
2. **The same overrun can get the true `--pc` ignored.**

       fn main,enter 0,call a,ret,fn a,enter 3,call b,ret,fn b,enter 2,set r1 handler,fill r1 4,ret,
       fn handler,enter 1,trap

   The report says `Ignored pc 0x0001002d, since its frame doesn't fit this stack.`, and never names `handler`,
   which crashed. NOTES.md allows that. Should the report still say which function that pc is in?
3. **Calls to computed addresses can drop nearly all of an undamaged stack.**

       fn main,enter 0,set r9 1000,call eval,ret,fn eval,enter 1,set r1 op_nop,add r1 6,callr r1,ret,
       fn op_nop,enter 0,ret,fn op_add,enter 2,add r9 0xffffffff,jz r9 die,call eval,ret,die:,trap

   There are 2,001 live frames, with every link intact. The best chain has 3 frames and one gap, and calls the
   other 1,998 leftovers. NOTES.md says "a few frames between two such gaps", but a recursion adds those up.
4. **A cut dump often brings no warning without `--fp`.** With just `--pc 0x1007c`, 20 of the 42 cuts of
   demo/server.asm's dump bring none. Losing only the last word takes away every frame but the crash's. And a
   dump that's cut partway through a word is refused, even with `--sp`.
5. **`--hide` can hide a sign of damage.** With `--hide copy_name,parse_header,handle_request`, the demo's
   report no longer says that a return address was lost. All that's left is `#0 to #2 hidden  [guessed]`. That
   mark, and a gap under a hidden frame, aren't in the ticket, and are still the open question in NOTES.md.
6. **`--hide a --hide b` hides only `b`,** and doesn't say so.
7. **`trace` has no limit on time or memory.**
   - A 16 MiB recursion whose frames can grow, with no frame links, took 44 s and 11 GB with `--alternatives 255`.
   - test/dense.sh's crowds of 1,000, with 10,000 calls in each lost function, took 74 s with no options.
   - One gap of 1,024 words, in 200,000 functions with 7 calls each, took 4 s and 826 MB with `--paths 3`.
   - A 2 GB file of zeros, given as the image, took 4 GB before it was refused.

## 2027-01-07, a second review
**Two bugs found.** Programs are written as above, and traced with the registers that `crash` prints.

### Bugs
1. **After an overrun of a frame that can grow, live frames vanish with no gap, mark or alternative.** The inner
   `walk` writes junk over its own frame link and return address, and over nothing else that's in use:

       fn main,enter 0,set r9 1,call walk,ret,fn walk,enter 0,set r2 2,grow r2,jz r9 bad,set r9 0,call visit,ret,
       bad:,set r2 0x41414141,fill r2 4,ret,fn visit,enter 0,call walk,ret

   The true chain is `walk < visit < walk < main`. The report should have a `GAP` under #0, since NOTES.md says that
   a lost frame "just above one that can" grow leaves a gap. The outer `walk`'s return address is intact too. But
   even with `--alternatives 255 --paths 3`, the report calls that a leftover, and says that `main` made the call:

       #0 walk+0x2b  crashed at 0x0001003c
           | the call names walk; its 2-word frame fits if it grew by 8 words; no frame link confirms it
       #1 main+0x10  return address 0x00010010 at 0x7ffffff4
           | the machine starts in main; its 2-word frame fits exactly; the frame link agrees
       base of the stack

       There are no close alternatives.

   The frame grew by 2 words, as the `--fp` that was given shows. Both frames were live and the code allows such a
   link, so rules 3 and 4 hold. But the chain reads as whole and certain, and half of it is missing. `fill r2 6` loses
   two frames in a row, which NOTES.md also says leave a gap, and gives the same chain.

   It needs no recursion. This one gives `copy < main` in the same way, for `copy < auth < serve < main`:

       fn main,enter 0,set r1 serve,callr r1,ret,fn serve,enter 0,call auth,ret,fn auth,enter 0,set r1 copy,
       callr r1,ret,fn copy,enter 0,set r2 2,grow r2,set r2 0x41414141,fill r2 4,ret
2. **An alternative that differs in two places repeats every frame between them.** This has the overrun of
   demo/ambiguous.asm at both ends of a recursion:

       fn main,enter 0,set r9 1000,set r1 render,callr r1,ret,fn render,enter 0,call measure,set r2 6,grow r2,
       call draw,ret,fn measure,enter 0,ret,fn draw,enter 1,set r2 0x41414141,fill r2 8,jz r9 die,call a,die:,trap,
       fn a,enter 0,call b,ret,fn b,enter 0,add r9 0xffffffff,jz r9 again,call a,ret,again:,callr r1,ret

   Alternatives 1 and 2 each drop one `render`, in three or four lines. Alternative 3 drops both, so it should take
   about as much as those two together: NOTES.md says "An alternative is printed only where it differs from the best
   chain". It takes 4,005 lines. Those have the 2,000 frames of `a` and `b` again, with the same slots, evidence and
   marks as in the best chain. With `set r9 1000000` and no other options, the report goes from 288 MB to 576 MB.

### What I tried
- 100,000 stacks that were built word by word, against a slow search of my own. They had crowds, series of lost
  frames and huge frames, placed across the edges of the search's blocks, with up to 255 alternatives. The scores,
  links and marks all agreed. 7,400 ran on one core, and 185 under valgrind, which has no AVX-512.
- Calls through pointers to code around 0x01000000, and code that ends at the stack's bottom, or one byte past it.
- A 119 MB report into a non-blocking pipe, a socket, a terminal and a reader that stalls for 70 s, and with the command
  stopped and resumed. Slow named pipes, closed streams, and arguments that aren't UTF-8.
- The given cases, and that report from the build before `--hide`. It has the same bytes and takes the same time.

### For the owner to decide
1. **A lost frame that was called through a pointer is never guessed,** even if just one function fits. README.md
   says so, but NOTES.md doesn't list that exception. In a recursion it costs the surviving frames too:

       fn main,enter 0,set r9 1000,call eval,ret,fn eval,enter 1,set r2 0x41414141,jz r8 ok,fill r2 3,ok:,set r8 1,
       set r1 op,callr r1,ret,fn op,enter 0,add r9 0xffffffff,jz r9 die,call eval,ret,die:,trap

   Of 2,001 live frames, the best chain has 4 and one gap. It calls 998 live return addresses leftovers.
2. **`crash` exits with 0 if it can't write the registers,** as with `2>/dev/full`. README.md gives 2 for "output
   that can't be written". Does that cover standard error?
