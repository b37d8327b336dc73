# Reviews

## 2027-01-07, at a150557

### Bugs
**1. `necks` takes minutes on a few large pieces that `cut` has just made.**

    jigsaw cut 3 3 p --size 100000 --seed 10
    jigsaw necks p

- Right answer: a report in seconds at most. It's nine pieces in 3 MB, at a tenth of the largest size
  that README.md allows. `solve` takes 0.1 s on this file, and `necks` takes 0.2 s on seed 11's.
- What it did: it printed `narrowest neck: 7962.9 on piece 4` after 18 minutes, with other runs on the
  machine. `--under 1` took as long.
- Each doubling of the size takes four or five times as long: with that seed, 0.8 s at size 5,000, 4 s
  at 10,000, 13 to 19 s at 20,000 and 96 s at 40,000.
- It's common. For `cut 8 5 p --size 20000`, four of seeds 1 to 10 took over 25 s (seed 1 took 43 s), and
  seed 5 took 0.4 s. Cuts with `--classic` or `--neck 2000` are slow to measure too.
- For `cut 2 2 p --size 1000000 --seed 4`, I stopped `necks` after 8 minutes. Five of seeds 2 to 8 take
  about a second. test/run.sh only tries seed 1.
- The sizes in rule 12 of NOTES.md kept to seconds, and `cut --neck` wasn't slow in this way.

### For the owner to decide
These are gaps that README.md or NOTES.md names, or that follow from them. I saw each one.
- Should `necks --under` warn of missing pieces? It passes a file that's cut short between lines. After
  `cut 8 5 p --seed 7`, `necks p --under 2` lists two pieces and exits with 1. On `head -12 p` it says
  `0 of 11` and exits with 0. So does a file with no pieces, as `0 of 0`.
- Should `solve` put together hand-made puzzles with a straight inner edge, or two edges alike? Two plain
  squares on a board of 20 by 10 are `not solved`, and so are three pieces with the same knob twice.
- Is `--classic`'s half turn wanted? It's the open question in NOTES.md, and TICKET.md asks for a mirror
  image every time. Its example, `cut 5 4 p --size 32 --seed 670410 --classic`, is solved as it stands.
- Should `solve` notice a rewrite that keeps the file's size and time? While I swapped two good puzzles
  through a memory mapping, 22 of 40 runs exited with 1, as not solved, and 9 with 2.
- Should Ctrl-C clean up? During `cut 2000 2000` it left a hidden file of 159 MB until the next save.
  The old puzzle was intact.
- Should a ring pick out one piece? On 250 by 200 pieces of the default size, it's five pieces across.

### What I tried, and found no wrong answer in
- 420 pairs of cuts, with and without `--classic`, at sizes from 32 to 251, many with `--neck`. A separate
  checker painted each solution, and compared its areas, its drawing and its mirrored edges.
- 280 hand-made puzzles, with uneven grids and long, jagged edges, and 449 damaged ones.
- The necks of about 5,700 cut and hand-made pieces, against trying every pair of points.
- Files that are empty, cut short, doubled or have CR LF, wrong board sizes, odd names and bad options.
- Links, pipes, `>>`, a full device, six cuts to one file at once, and solving a file as it's replaced.
- A row and a column of a million pieces, a million of size 32 with `--neck 3`, and 40 of size 1,000,000
  with `--neck 100000`.

I didn't try two gaps in NOTES.md: a file made to collide in the hash, and the rare knob with no wider head.
