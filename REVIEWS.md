# Reviews
The bugs below have been fixed, and the owner has settled the other points. README.md and NOTES.md
say what holds today.

## 2027-01-08, after `--program`
Tried on the built program:
- 40,000 random inventories with buffers, programs, overlays and slices, from a generator of the
  review's own. None panicked, shortened a record or changed its layouts when it was reordered. Each
  of 73,000 runs with `--program` matched the part picked out of the full report, with unbroken
  chains.
- Each limit that README.md or NOTES.md gives on buffers and views, and views of part of a record.
- An empty inventory, a byte order mark, Latin-1, a folder, odd and huge widths, and lost output.
- Large inventories: tables of 30,000 numbers, 100,000 nested groups, many fillers and many views.

### Bugs
**1. The number is missed, with no warning, if a later use has only a part of a view laid over it.**
Widen A.N to 10 in this:

    record A
      KIND 1
      N    8
    end
    record PRODUCT
      KIND 1
      CODE 8
    end
    record V
      KIND 1
      ID   8
    end
    record OUT
      ID   8
    end
    file OUTF of OUT
    buffer W 9

    program POST
      move PRODUCT to W
      overlay V on W
      move A to W
      overlay V.KIND on W
      move V.ID to OUT.ID
    end

- Right answer: V.ID still lies on W(2:8), so the last move puts the number in OUT.ID. Either V.ID
  and OUT.ID grow and OUTF is listed, as they are if W is a record, or line 24 is refused, as it is
  without line 23. Rule 10 asks for that: there's one program, one buffer and no branch, and V is
  laid over nothing else, so none of README.md's limits applies.
- What it did: it exits with 0, and finds only A and W@22. OUT.ID stays at 8 bytes, no move or file
  is listed, and POST is just to be rebuilt. OUTF would get numbers that are cut short.

It also happens if `overlay V.HEAD on W(1:8)` is in one use, and the next has
`overlay V.TAIL on W(9:8)` and reads V.HEAD.

**2. Many uses of a record with many fillers take minutes.** This takes a very large inventory, and
the time is the only complaint. Widen A.N to 10 in what this prints:

    awk -v fillers=400 -v uses=100000 'BEGIN {
      for (r = 0; r < 2; r++) {
        print "record " (r ? "B" : "A") "\nN 8"
        for (i = 0; i < fillers; i++) print "F" i " 5\nfiller 1"
        print "end"
      }
      print "buffer W " 8 + 6 * fillers
      for (i = 0; i < uses; i++) print "program P" i "\nmove A to W\nmove W to B\nend"
    }'

- Right answer: seconds. README.md gives about a second for 100,000 uses, and up to 9 for 100,000
  fillers in one record. None of the slow shapes that it names is this one.
- What it did: 121 seconds and 1.9 GB, against 0.6 seconds with no fillers and 4 with 50. With 1,000
  fillers and 10,000 uses, an inventory of 450 kB, it took 40 seconds.

### For the owner to decide
The first three exit with 0 and no warning, though a field that gets the number isn't widened.
- **The limits on buffers and views in README.md** all behave as it says, and you've accepted them.
  But only someone who has read that page will know. Should the report warn of the three on views?
- **A view that's named outside every program.** Put `move V to OUT` outside, and
  `move PRODUCT to W`, `overlay V on W` and `move A to W` in a program. OUT is missed, though a line
  outside can run at any time. README.md's limits speak only of programs. Should it be a mistake?
- **A view of a view that's laid in another program.** With those three lines and then
  `move U to OUT` in POST, and `overlay U on V.ID` in program Q, OUT is missed. If that overlay is
  outside Q, the move is a mistake. Only NOTES.md spells this out. Should it be a mistake too?
- **`--program` can leave out a file that the program fills.** With `overlay V.ID on OUT` outside,
  a program that does `move A to V` gets "Files that need attention: none", though OUTF has to be
  converted. No program's part shows OUTF. That follows the ticket, but its aim was to miss nothing.
  Should a part say how much is in no program's part?
- **A view joins all the uses that it's laid over,** in every program. If POST lays V over a use
  with the number, and Q lays V over a use with a product and moves that use back, PRODUCT.CODE is
  widened. NOTES.md says so, but programs that share a view then lose what a buffer is for.
- **Two more shapes are slow.** 20,000 programs that lay one view, and each name their own view of
  it that's declared outside, take 23 seconds. README.md names that shape. One work record that's
  moved to 100,000 records with 4,000 different lengths of filler, all of which has to stay, takes
  44 seconds. README.md names only a chain of such records.

## 2027-01-08, a second look
The code is the same as in the review above, so its findings stand. Tried on the built program:
- Applying the report to 39,000 random inventories, and running their programs before and after on
  real shared buffers, with the listed moves left out. Every named field got the same data, every
  whole number its new bytes, and no byte that was given up held data. About 4,900 of them
  lengthened a buffer, so this tries the part of rule 11 that isn't proved. Each view kept to one
  place in one buffer.
- Views that move, a file with two layouts, and wide fields that compete with filler.
- Names that are keywords, an inventory given twice, three examples cut short at every byte, the
  report piped back in, a link, a pipe, closed input, and odd or repeated options.
- A bank of 6,000 records and 10,000 programs (14 MB, 3 seconds), a table of 10,000 numbers that
  10,000 programs copy (7 seconds), and one message inside another.

### Bugs
**1. The number is missed, with no warning, if a view is read and then laid somewhere else in the
same use.** This is like the first bug above, but here the whole view is laid each time. Widen A.N
to 10 in this:

    record A
      N 8
    end
    record PRODUCT
      CODE 8
    end
    record V
      ID 8
    end
    record OUT
      ID 8
    end
    file OUTF of OUT
    buffer W 16

    program POST
      move PRODUCT to W
      overlay V on W(1:8)
      move A to W
      move V to OUT
      overlay V on W(9:8)
    end

- Right answer: at line 20, V still lies on W(1:8), so OUT gets the number. Either V.ID and OUT.ID
  grow and OUTF is listed, as when W is a record, or line 20 is refused, as it is without line 21.
  Rule 10 asks for that, and none of README.md's limits applies: there's one program, one buffer and
  no branch, and V is laid over nothing else.
- What it did: it exits with 0, and finds only A and W@19. OUT.ID stays at 8 bytes, no move or file
  is listed, and POST is to be edited only at line 21. OUTF would get numbers that are cut short.

**2. One program that strips a header makes a run take minutes, though the number never gets near
it.** The time is the only complaint. Widen A.N to 10 in what this prints:

    awk -v programs=20000 'BEGIN {
      print "record A\nN 8\nend\nrecord MSG\nKIND 1\ngroup BODY\nfiller 32000\nend\nend"
      print "buffer W 32001"
      print "program UNWRAP\nmove MSG.BODY to W\nmove W to MSG\nend"
      for (i = 0; i < programs; i++) print "program P" i "\nmove MSG to W\nmove W to MSG\nend"
    }'

- Right answer: about a second. README.md gives that for 100,000 uses. It does name a record that's
  shifted onto itself, but gives 2 seconds for 10 million shifts, and this has 32,000.
- What it did: 98 seconds, on an inventory of 930 kB. Without UNWRAP it prints the same report in
  0.08 seconds. With 5,000 programs, it took 28 seconds.

### For the owner to decide
Each of these widens A.N from 8 bytes to 10.
- **A file is missed if it's declared with its shorter layout.** Take `file F of HEADER`, where
  HEADER is `KIND 1`, and the file's other layout, DETAIL, is `KIND 1` and `ID 8`, with the number
  in ID. NOTES.md says to give DETAIL as an overlay, but `overlay DETAIL on HEADER` is a mistake,
  since DETAIL is longer. Turn it around, and the run exits with 0 and lists no file, though F has
  to be converted. Should the report warn of that, or README.md say to declare a file with its
  longest layout?
- **A field that's wide enough can still grow.** OUT is `filler 2` and `REF 12`, and KEY is
  `filler 2` and `ID 8`. With `move A.N to OUT.REF` and `move OUT to KEY`, REF grows to 14, and both
  fillers are given up. The layouts work, and follow from "short records choose first". But NOTES.md
  also says that "a field that's wide enough stays as it is". Which should give way?
- **A print line gets longer, though it's mostly blank.** With a buffer W of 132 bytes, `clear W`,
  `move A.N to W(1:8)` and `move W to OUT` take OUT.LINE from 132 bytes to 134. That follows
  NOTES.md, where only a move's padding counts as blanks. Should the blanks of a `clear` count too?
