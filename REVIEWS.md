# Reviews

## 2027-01-07, at a286f2c
I found two bugs, and neither is in `edit`. Each case below was run with the built program. The
setup has the categories books, home and toys, the supervisor sue, and no questions.

### Bug 1: a LISTINGS file that's overwritten during a run loses listings, and the run exits with 0
    seq -f '{"id":"L%g","seller":"sam","text":"Oak bookcase"}' 10001 15000 > listings
    seq -f '{"id":"L%g","seller":"sam","text":"Oak bookcase"}' 10101 15200 > newer

**Input.** Run `tmp/main setup.json listings`, and keep standard input open. Once intake has slowed,
run `cp newer listings`, as a fresh export would. Answer each `accepted` with a `rule` from sue.

**Right answer.** L11624 to L11723 are in both versions of the file, so they have to be settled. Or
else the run has to stop and say that the file changed, as it does, with 2, for one that's cut short.
README.md says that 0 means every listing was settled. With human reviewers a long file is being
read for hours, so there's plenty of time for this to happen.

**What it did.** It settled L10001 to L11623 and L11724 to L15100, and exited with 0. No event named
the 100 in between, and standard error was empty.

It can also accept a listing that nobody sent. With `--state`, I copied 2,000 of max's listings
("Wooden train. " 20 times) over 2,000 of sam's ("Oak bookcase. " 20 times). It saved and settled
sam's L10666 with the text "… Oak bookcase. Oakden train. Wooden train. ", and exited with 0.
Replacing the file by `mv`, or removing it, does no harm.

### Bug 2: a reviewer who may not take the oldest listings turns a second's work into minutes
    seq -f '{"id":"S%g","seller":"sam","text":"Atlas"}' 200000 > listings
    seq -f '{"id":"M%g","seller":"max","text":"Kite"}' 10000 >> listings
    { echo '{"type":"ready","reviewer":"sam"}'
      seq -f '{"type":"vote","reviewer":"sam","offer":%g,"category":"toys"}' 10000
    } | tmp/main setup.json listings --margin 1 --max-backlog 500000

**Right answer.** 10,000 decisions in about a second. With ann voting in sam's place, it takes 0.7 s.
README.md names an upload of this size, and sellers may review.

**What it did.** It made them in 198 s, or 20 ms for each vote. No seller is needed either. At the
default margin, one reviewer who votes on each of 10,000, 20,000 or 40,000 open listings takes 2.5,
10 or 45 s. This only matters with a `--max-backlog` far above the default.

### For the owner to decide
README.md or NOTES.md names each of these, but they could hurt a user.
1. **A seller can choose who judges their listing, without changing it.** With `--margin 2`, Ann
   votes home on "Oak". Sam edits it to "Oak " and back, and does so again after Bob votes home. Cy
   and Di vote toys. It's settled as toys, with just their votes, though the four split evenly on
   that very text. Nothing limits edits, so nothing limits the opinions that one listing can cost.
2. **A ruling can settle a text that the supervisor never saw.** "Oak" is `escalated`, Sam edits it
   to "Toy gun", and Sue's ruling of home then settles it. The `settled` event shows no text.
3. **A supervisor can get round the bar on disqualifying her own listing's voters.** Sue's
   `disqualify` of Ann is refused. She adds a space to her listing, disqualifies Ann for good, and
   takes the space out again.
4. **An old journal.end silently destroys all the later work.** I put back a copy from two runs
   earlier, beside an intact journal.jsonl, as a partial restore might. The next start dropped an
   edit and a decision without a warning, and L1 was decided again, as another category. Only
   `--decisions-after` noticed. Should so long a tail count as damage?
5. **A line that's added to a LISTINGS file during a run is never mentioned,** and the run exits
   with 0. Should it say that the file has grown?

### What else I tried, and found sound
- 12 random runs of 300 listings and 14 reviewers, with questions, 1,381 edits and 145 kills or
  stops, following README.md's steps after each. No edit that had been shown was lost, no vote on an
  old text counted, no offer number came twice, and each decision was made once and repeated exactly.
- An edit shortly before a timeout and an escalation, on the real clock. 200,000 saved edits (1.5 s),
  and a start from them (0.6 s). An edit of 300 MB, and a restart.
- Ids and texts with NULs, newlines, emoji, lone surrogates, bad UTF-8 or JSON in them, across a
  restart. An empty text, a byte-order mark, CR LF, repeated keys, deep nesting and extreme options.
- The journal replaced, cut, added to or removed during a run, its folder moved or its link
  changed, and a limit on its size. Each exited with 3, and printed nothing unsaved. A second worker
  was refused, though the first had reached the folder through a link.
- Closed standard streams, full output, a named pipe with no writer, and piping it into itself.

I didn't try power cuts, which src/main.tests simulates.
