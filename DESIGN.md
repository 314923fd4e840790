# Design and speed
[README.md](README.md) explains the terms that are used here.

## How it works
`trace` reads both files a stretch at a time, on all cores, and keeps neither in memory. But it
reads a pipe whole, and likewise an image that it refuses, which then takes twice its size or more.

1. src/layout.stet finds the functions from the image's headers. src/decoder.stet checks all their
   code, and src/code_map.stet keeps just the calls, the names and the frames' sizes.
2. src/screen.stet rules out words 64 at a time, and looks up the rest in that map.
3. src/link.stet scores a link: 4 if the call names the function or 1 if it's through a pointer, 4 for
   an exact frame size, and 2 for a frame link that agrees. A guess at one lost frame scores 2, and a
   gap costs 12. An alternative is close if it's within 4 of the best chain.
4. src/runs.stet joins frames that force each other into runs, and drops leftovers that have no link.
5. src/search.stet finds the best chains of runs by dynamic programming, in one sweep up the stack.
   src/ranking.stet keeps the few best chains so far, and src/bridgeheads.stet and src/gap_starts.stet
   say which of those a lost frame or a gap can follow.
6. src/chain.stet attaches the evidence and marks the guesses. src/cut.stet looks for a sign that the
   dump is cut short.
7. For `--paths`, src/call_graph.stet finds the functions that are near enough to both ends of a gap.
   src/path_costs.stet works out the best way to finish a path from each of them, for each number of words
   left, and src/paths.stet follows that straight to the first paths.
8. src/folds.stet finds the recursions to fold, and src/hiding.stet the stretches for `--hide`.
   src/omissions.stet makes one list of both. src/difference.stet finds what an alternative shares with
   the best chain.
9. src/report.stet cuts the report into pages, which any core can write. src/heading.stet,
   src/frame_text.stet and src/gap_text.stet word its lines.

src/image.stet and src/program.stet are the plain loader. It serves `assemble` and `crash`, and says
what's wrong with an image that `trace` refuses. With src/plain/, it makes the plain version of
`trace` that the tests compare the command with.

## Where the checks are
src/meaning.stet says what an image's bytes mean, and src/rules.stet states the rules of [NOTES.md](NOTES.md) in
those terms, for the proofs. Each module's tests are beside it. src/command/ has the tests of the whole command, with
a file for each feature, and the scripts in test/ run the built command on pipes and on the largest inputs.

    stet prove --thorough
    stet test --thorough --scripts

## Speed
These were measured on four cores, with a 10 MB image of 50,000 functions and the report in a file.

| Stack | Time | Memory |
|-|-|-|
| 64 KiB | 11 ms | 9 MB |
| 16 MiB of varied frames | 36 ms | 18 MB |
| 16 MiB of a recursion through three functions, whose report takes 112 MB | 81 ms | 25 MB |
| 16 MiB of a recursion through a computed address, whose report takes 287 MB | 0.4 s | 67 MB |
| 16 MiB of random return addresses | 0.4 s | 78 MB |
| The same, if the program has a frame so large that no leftover can be dropped | 4.2 s | 364 MB |
| 16 MiB on which 20,000 frames at a time end at one slot, with the image in test/crowded.sh | 1.5 s | 293 MB |
| The same with 1,000 frames at a time, and 900 calls in each lost function, as in test/dense.sh | 11 s | 330 MB |
| 16 MiB of a recursion whose frames can grow, with no frame links left | 1.1 s | 334 MB |
| The same, with `--alternatives 255` | 85 s | 11 GB |

In a crowd, each guess at a lost frame can take a few nanoseconds for each call in the lost function.
Where there are many close chains, time and memory grow in proportion to `--alternatives`.

The first three rows are from a batch of 25 crashes, which takes 0.45 s in all:

    stet build bench/main.stet -o tmp/bench && tmp/bench tmp/load
    time PROGRAM=tmp/unsmash bench/batch.sh tmp/load

Hiding all three functions of that recursion takes about the same time, and leaves a report of 23 KB, which is
its gaps and the stretches between them. The 700,000 stretches in test/hide.sh take 0.2 s and 52 MB.

`--paths` searches one gap at a time. A gap's time grows with its missing words times the functions and calls
that are near enough to it, and not with the number of paths. Each of those functions takes 4 bytes for each
word, or 8 if the paths that need a grown frame are searched. These are with `--paths 255`, on four cores:

| Image | Gaps | Time | Memory |
|-|-|-|-|
| 50,000 functions with 7 calls each, and half of them with a pointer | 20 of 64 words | 1.5 s | 25 MB |
| The same | 20 of 1,024 words | 25 s | 228 MB |
| 1,000 functions that all name each other | 20 of 1,024 words | 9 s | 73 MB |
| 50,000 functions of 2 words that all reach each other by pointers | 20 of 1,024 words | 12 s | 233 MB |
| The same, if one can grow and no path is exact | 20 of 1,023 words | 21 s | 422 MB |
| A million functions, half of which could be the unknown crash | 20 of 1,024 words | 6 s | 2.1 GB |
| 10,000 functions, and the 16 MiB stack in test/paths.sh | 262,144 of 8 words | 0.4 s | 35 MB |
