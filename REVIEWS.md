# Reviews

## 2027-01-08, after `--program`
Tried on the built program:
- 40,000 random inventories with buffers, programs, overlays and slices, from a generator of the
  review's own. None panicked, shortened a record or changed its layouts when it was reordered. Each
  of 73,000 runs with `--program` matched the part picked out of the full report, with unbroken
  chains.
- Each limit that README.md or NOTES.md gives on buffers and views, and views of part of a record.
- An empty inventory, a byte order mark, Latin-1, a folder, odd and huge widths, and lost output.
- Large inventories: tables of 30,000 numbers, 100,000 nested groups, many fillers and many views.

### Bugs
**1. The number is missed, with no warning, if a later use has only a part of a view laid over it.**
Widen A.N to 10 in this:

    record A
      KIND 1
      N    8
    end
    record PRODUCT
      KIND 1
      CODE 8
    end
    record V
      KIND 1
      ID   8
    end
    record OUT
      ID   8
    end
    file OUTF of OUT
    buffer W 9

    program POST
      move PRODUCT to W
      overlay V on W
      move A to W
      overlay V.KIND on W
      move V.ID to OUT.ID
    end

- Right answer: V.ID still lies on W(2:8), so the last move puts the number in OUT.ID. Either V.ID
  and OUT.ID grow and OUTF is listed, as they are if W is a record, or line 24 is refused, as it is
  without line 23. Rule 10 asks for that: there's one program, one buffer and no branch, and V is
  laid over nothing else, so none of README.md's limits applies.
- What it did: it exits with 0, and finds only A and W@22. OUT.ID stays at 8 bytes, no move or file
  is listed, and POST is just to be rebuilt. OUTF would get numbers that are cut short.

It also happens if `overlay V.HEAD on W(1:8)` is in one use, and the next has
`overlay V.TAIL on W(9:8)` and reads V.HEAD.

**2. Many uses of a record with many fillers take minutes.** This takes a very large inventory, and
the time is the only complaint. Widen A.N to 10 in what this prints:

    awk -v fillers=400 -v uses=100000 'BEGIN {
      for (r = 0; r < 2; r++) {
        print "record " (r ? "B" : "A") "\nN 8"
        for (i = 0; i < fillers; i++) print "F" i " 5\nfiller 1"
        print "end"
      }
      print "buffer W " 8 + 6 * fillers
      for (i = 0; i < uses; i++) print "program P" i "\nmove A to W\nmove W to B\nend"
    }'

- Right answer: seconds. README.md gives about a second for 100,000 uses, and up to 9 for 100,000
  fillers in one record. None of the slow shapes that it names is this one.
- What it did: 121 seconds and 1.9 GB, against 0.6 seconds with no fillers and 4 with 50. With 1,000
  fillers and 10,000 uses, an inventory of 450 kB, it took 40 seconds.

### For the owner to decide
The first three exit with 0 and no warning, though a field that gets the number isn't widened.
- **The limits on buffers and views in README.md** all behave as it says, and you've accepted them.
  But only someone who has read that page will know. Should the report warn of the three on views?
- **A view that's named outside every program.** Put `move V to OUT` outside, and
  `move PRODUCT to W`, `overlay V on W` and `move A to W` in a program. OUT is missed, though a line
  outside can run at any time. README.md's limits speak only of programs. Should it be a mistake?
- **A view of a view that's laid in another program.** With those three lines and then
  `move U to OUT` in POST, and `overlay U on V.ID` in program Q, OUT is missed. If that overlay is
  outside Q, the move is a mistake. Only NOTES.md spells this out. Should it be a mistake too?
- **`--program` can leave out a file that the program fills.** With `overlay V.ID on OUT` outside,
  a program that does `move A to V` gets "Files that need attention: none", though OUTF has to be
  converted. No program's part shows OUTF. That follows the ticket, but its aim was to miss nothing.
  Should a part say how much is in no program's part?
- **A view joins all the uses that it's laid over,** in every program. If POST lays V over a use
  with the number, and Q lays V over a use with a product and moves that use back, PRODUCT.CODE is
  widened. NOTES.md says so, but programs that share a view then lose what a buffer is for.
- **Two more shapes are slow.** 20,000 programs that lay one view, and each name their own view of
  it that's declared outside, take 23 seconds. README.md names that shape. One work record that's
  moved to 100,000 records with 4,000 different lengths of filler, all of which has to stay, takes
  44 seconds. README.md names only a chain of such records.
