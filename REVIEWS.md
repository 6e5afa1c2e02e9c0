# Reviews

## 2027-01-07, at a286f2c
I found two bugs, and neither is in `edit`. Each case below was run with the built program. The
setup has the categories books, home and toys, the supervisor sue, and no questions.

### Bug 1: a LISTINGS file that's overwritten during a run loses listings, and the run exits with 0
    seq -f '{"id":"L%g","seller":"sam","text":"Oak bookcase"}' 10001 15000 > listings
    seq -f '{"id":"L%g","seller":"sam","text":"Oak bookcase"}' 10101 15200 > newer

**Input.** Run `tmp/main setup.json listings`, and keep standard input open. Once intake has slowed,
run `cp newer listings`, as a fresh export would. Answer each `accepted` with a `rule` from sue.

**Right answer.** L11624 to L11723 are in both versions of the file, so they have to be settled. Or
else the run has to stop and say that the file changed, as it does, with 2, for one that's cut short.
README.md says that 0 means every listing was settled. With human reviewers a long file is being
read for hours, so there's plenty of time for this to happen.

**What it did.** It settled L10001 to L11623 and L11724 to L15100, and exited with 0. No event named
the 100 in between, and standard error was empty.

It can also accept a listing that nobody sent. With `--state`, I copied 2,000 of max's listings
("Wooden train. " 20 times) over 2,000 of sam's ("Oak bookcase. " 20 times). It saved and settled
sam's L10666 with the text "… Oak bookcase. Oakden train. Wooden train. ", and exited with 0.
Replacing the file by `mv`, or removing it, does no harm.

### Bug 2: a reviewer who may not take the oldest listings turns a second's work into minutes
    seq -f '{"id":"S%g","seller":"sam","text":"Atlas"}' 200000 > listings
    seq -f '{"id":"M%g","seller":"max","text":"Kite"}' 10000 >> listings
    { echo '{"type":"ready","reviewer":"sam"}'
      seq -f '{"type":"vote","reviewer":"sam","offer":%g,"category":"toys"}' 10000
    } | tmp/main setup.json listings --margin 1 --max-backlog 500000

**Right answer.** 10,000 decisions in about a second. With ann voting in sam's place, it takes 0.7 s.
README.md names an upload of this size, and sellers may review.

**What it did.** It made them in 198 s, or 20 ms for each vote. No seller is needed either. At the
default margin, one reviewer who votes on each of 10,000, 20,000 or 40,000 open listings takes 2.5,
10 or 45 s. This only matters with a `--max-backlog` far above the default.

### For the owner to decide
README.md or NOTES.md names each of these, but they could hurt a user.
1. **A seller can choose who judges their listing, without changing it.** With `--margin 2`, Ann
   votes home on "Oak". Sam edits it to "Oak " and back, and does so again after Bob votes home. Cy
   and Di vote toys. It's settled as toys, with just their votes, though the four split evenly on
   that very text. Nothing limits edits, so nothing limits the opinions that one listing can cost.
2. **A ruling can settle a text that the supervisor never saw.** "Oak" is `escalated`, Sam edits it
   to "Toy gun", and Sue's ruling of home then settles it. The `settled` event shows no text.
3. **A supervisor can get round the bar on disqualifying her own listing's voters.** Sue's
   `disqualify` of Ann is refused. She adds a space to her listing, disqualifies Ann for good, and
   takes the space out again.
4. **An old journal.end silently destroys all the later work.** I put back a copy from two runs
   earlier, beside an intact journal.jsonl, as a partial restore might. The next start dropped an
   edit and a decision without a warning, and L1 was decided again, as another category. Only
   `--decisions-after` noticed. Should so long a tail count as damage?
5. **A line that's added to a LISTINGS file during a run is never mentioned,** and the run exits
   with 0. Should it say that the file has grown?

### What else I tried, and found sound
- 12 random runs of 300 listings and 14 reviewers, with questions, 1,381 edits and 145 kills or
  stops, following README.md's steps after each. No edit that had been shown was lost, no vote on an
  old text counted, no offer number came twice, and each decision was made once and repeated exactly.
- An edit shortly before a timeout and an escalation, on the real clock. 200,000 saved edits (1.5 s),
  and a start from them (0.6 s). An edit of 300 MB, and a restart.
- Ids and texts with NULs, newlines, emoji, lone surrogates, bad UTF-8 or JSON in them, across a
  restart. An empty text, a byte-order mark, CR LF, repeated keys, deep nesting and extreme options.
- The journal replaced, cut, added to or removed during a run, its folder moved or its link
  changed, and a limit on its size. Each exited with 3, and printed nothing unsaved. A second worker
  was refused, though the first had reached the folder through a link.
- Closed standard streams, full output, a named pipe with no writer, and piping it into itself.

I didn't try power cuts, which src/main.tests simulates.

## 2027-01-07, at 35df7ed
I found no new bug. This review went where the last one didn't: questions and trust, setups that
change between runs, signals, pipes and deadlines under load. The code is the same, so both bugs
above are still open. Each case below was run with the built program.

### For the owner to decide
These go on from the five above. None breaks a written rule, but each could hurt a user.

6. **Answers to retired questions can shelter a bad reviewer for ever.** With `--state`, Ann gets 10
   questions right. The setup then swaps them for 3 new ones, as it might once they've been learned
   by heart. She answers the next 100 wrongly, and her record stays at 7 right and 3 wrong, with a
   weight of 2. With up to 6 new questions she's never disqualified, though a newcomer is after
   three wrong answers. Should a repeat also push out an answer to a question that's gone?
7. **Questions that are listed by category reward someone who always gives one answer.** I listed 50
   each of books, home and toys, and Ann answered toys to everything. She reached the top weight
   with 32 of 100 seeds, and cast 9,629 votes at that weight in all. With the same questions
   shuffled, she never reached it. Should the worker shuffle them, or README.md say to?
8. **A `disqualify` can be dropped without a word, in a run that exits with 0.** With `--state`,
   settle all of a file. Start on it again with Sue's `disqualify` of Ann waiting on standard input,
   as README.md says to do after a crash. It prints only `resumed` and `skipped`. On the next
   listing, at `--margin 1`, Ann's vote decides. Should waiting messages be taken before a run ends?
9. **A start with the wrong options settles listings for good, even if it then fails.** L1 has four
   votes for home under `--margin 6`. I started again without `--margin`, and with LISTINGS
   misspelled. It settled L1 at the default margin of 4, and then exited with 2.
10. **Regular restarts keep a stuck listing from the supervisors.** With `--escalate-after 2s`, six
    runs of 1.5 s never escalated it. So at the default, a worker that's restarted every half hour
    never reports anything as overdue.
11. **A supervisor can choose who judges her own listing, by disqualifying its holders.** At
    `--margin 1`, Sue sells L1, and Ann, Bob and her friend Pal are ready. She disqualifies Ann and
    then Bob as each is offered it, and Pal settles it. Unlike 3 above, it takes no edit.
12. **A seller can't correct a listing that's waiting for intake.** With `--max-backlog 1`, Sam's edit
    of the file's second listing is refused with "no open listing has this id", just as if it had
    been settled. It's then accepted, and settled on the old words. Should README.md tell the front
    end to send the edit again after `accepted`?
13. **A backup that's made of hard links can ruin the live folder.** Run `cp -al saved backup`, settle
    a listing in saved, and then start a worker on backup. That cuts the journal which they share.
    The decision is lost, and saved is refused as damaged from then on.

### What else I tried, and found sound
- 187 random histories of six runs each, with 33,643 listings and 43,831 `record` events. Each run
  had new questions and options, and ended in a stop or a kill. The events matched a model of my own
  exactly, and in order. It took from the program only when a question comes, and which, and checked
  that a due one came back and that nobody got their own. It had no deadlines.
- SIGINT, SIGTERM and SIGHUP during an upload of 300,000, with and without `--state`. There were as
  many `unsettled` events as `accepted` ones. Also SIGTERM under a flood of messages, and `nohup`.
- Timeouts among up to 1,000 messages a second. None was early, and none was over 3 s late.
- 200,000 listings open at once, for 100 reviewers whose weights changed 6,740 times (10 s).
- One socket as both input and output, blocking or not. SETUP and LISTINGS as `<(…)`. A named pipe
  that's written a byte at a time, or with no last newline. Messages with fields of the wrong type.
- `--state` with odd names, as `.`, and inside another worker's folder. Time limits of centuries.
- A folder that 391c2c6 saved, before there were edits, carries on. But once it holds an edit, that
  older program calls it damaged, which could mislead someone who goes back a version.

Ids that differ only in half a surrogate pair, such as "A\ud83d" and "A\ud83e", are taken as the same
id. That needs a front end that cuts ids inside an emoji, so I didn't count it. I didn't try power
cuts either.
