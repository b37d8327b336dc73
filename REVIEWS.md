# Reviews

## 2027-01-07, at a150557

### Bugs
**1. `necks` takes minutes on a few large pieces that `cut` has just made.**

    jigsaw cut 3 3 p --size 100000 --seed 10
    jigsaw necks p

- Right answer: a report in seconds at most. It's nine pieces in 3 MB, at a tenth of the largest size
  that README.md allows. `solve` takes 0.1 s on this file, and `necks` takes 0.2 s on seed 11's.
- What it did: it printed `narrowest neck: 7962.9 on piece 4` after 18 minutes, with other runs on the
  machine. `--under 1` took as long.
- Each doubling of the size takes four or five times as long: with that seed, 0.8 s at size 5,000, 4 s
  at 10,000, 13 to 19 s at 20,000 and 96 s at 40,000.
- It's common. For `cut 8 5 p --size 20000`, four of seeds 1 to 10 took over 25 s (seed 1 took 43 s), and
  seed 5 took 0.4 s. Cuts with `--classic` or `--neck 2000` are slow to measure too.
- For `cut 2 2 p --size 1000000 --seed 4`, I stopped `necks` after 8 minutes. Five of seeds 2 to 8 take
  about a second. test/run.sh only tries seed 1.
- The sizes in rule 12 of NOTES.md kept to seconds, and `cut --neck` wasn't slow in this way.

### For the owner to decide
These are gaps that README.md or NOTES.md names, or that follow from them. I saw each one.
- Should `necks --under` warn of missing pieces? It passes a file that's cut short between lines. After
  `cut 8 5 p --seed 7`, `necks p --under 2` lists two pieces and exits with 1. On `head -12 p` it says
  `0 of 11` and exits with 0. So does a file with no pieces, as `0 of 0`.
- Should `solve` put together hand-made puzzles with a straight inner edge, or two edges alike? Two plain
  squares on a board of 20 by 10 are `not solved`, and so are three pieces with the same knob twice.
- Is `--classic`'s half turn wanted? It's the open question in NOTES.md, and TICKET.md asks for a mirror
  image every time. Its example, `cut 5 4 p --size 32 --seed 670410 --classic`, is solved as it stands.
- Should `solve` notice a rewrite that keeps the file's size and time? While I swapped two good puzzles
  through a memory mapping, 22 of 40 runs exited with 1, as not solved, and 9 with 2.
- Should Ctrl-C clean up? During `cut 2000 2000` it left a hidden file of 159 MB until the next save.
  The old puzzle was intact.
- Should a ring pick out one piece? On 250 by 200 pieces of the default size, it's five pieces across.

### What I tried, and found no wrong answer in
- 420 pairs of cuts, with and without `--classic`, at sizes from 32 to 251, many with `--neck`. A separate
  checker painted each solution, and compared its areas, its drawing and its mirrored edges.
- 280 hand-made puzzles, with uneven grids and long, jagged edges, and 449 damaged ones.
- The necks of about 5,700 cut and hand-made pieces, against trying every pair of points.
- Files that are empty, cut short, doubled or have CR LF, wrong board sizes, odd names and bad options.
- Links, pipes, `>>`, a full device, six cuts to one file at once, and solving a file as it's replaced.
- A row and a column of a million pieces, a million of size 32 with `--neck 3`, and 40 of size 1,000,000
  with `--neck 100000`.

I didn't try two gaps in NOTES.md: a file made to collide in the hash, and the rare knob with no wider head.

## 2027-01-07, second review, at 0a5b69a

### Bugs
I found no new one. Bug 1 above is still there: `necks` took 28 s on `cut 8 5 p --size 20000 --seed 1`.
The ticket for `necks` (TICKET.md at f465fea) says that pieces larger than rule 12's "may take longer".

### For the owner to decide
I tried the two gaps that the first review left. Neither looks urgent.
- Does a rare knob with no wider head matter? Without `--neck`, 13 of 80 million knobs at sizes 33 and 35
  were like that. One is on piece 81328 of `cut 1000 1000 p --size 33 --seed 12`. Each still had an overhang.
- A file that's made to collide in the hash is slow, as NOTES.md says. `solve` took 25 s on 500,000 such
  pieces, against 0.1 s on others like them. That same ticket says that handling hostile files isn't wanted.

Two inputs are refused, with an exit of 2, that the owner might want read:
- A good puzzle with a blank line at its end, as an editor may leave. After `cut 8 5 p; echo >> p`, `solve p`
  says `line 42: expected a number of steps that's below 2^31`.
- `solve /dev/stdin` when standard input is a socket, which some programs use in place of a pipe.

### What I tried, and found no wrong answer in
- Old builds. At 331 sizes, on one to four cores, cuts and `--places` matched those from before the tuning
  (ef091e8). Sixty cuts with `--neck` matched those from before `--classic` (c653f2e).
- Four cuts and their solutions under valgrind, which has no AVX-512. They were the same, byte for byte.
- 145,000 good, dented and random outlines, of mixed sizes in 800 files. A separate checker gave the same
  flaws, areas, twins and missing mates.
- 1,200 hand-made puzzles, over 500 of them with edges that spiral round a corner, and 3,000 sets of pieces
  whose edges were paired at random, so that most had their mates and the right area but didn't fit.
- 369 bad lines, many where batches meet, by file and by pipe. Each was named by its number. Tabs, padding,
  capital hex digits and a byte order mark gave the same solution.
- The red lines and rings of 1,483 necks, against their points and `--places`.
- `--classic` with `--neck`, at every size from 32 to 71. Rule 12's times on more seeds, and `necks` on round
  knobs. Sixteen million classic pieces of size 32 were cut in 23 s, and solved in 5 s.
- A save that hits a limit on file size, closed and full standard streams, pipes that don't block, hard,
  dangling and looping links, a board too large for memory, and the largest and smallest seeds.

I didn't try files that the user may not read or write, since I ran as root.
