# widen

`widen` shows everything that must change when a field is made longer, such as a bank's customer
number. Old programs copy that number inside larger records and unnamed filler, so searching for its
name isn't enough. You describe the records, and what the programs do with them, in a text file
called an *inventory*. `widen` follows the number's bytes to every place that they can reach,
proposes new widths and positions, uses spare filler where it can, and lists what needs your
attention. It changes no files.

## A first report

This inventory is in [examples/letter.txt](examples/letter.txt). A program copies a customer's
record to a letter, picks the name out by its position, and keeps the letters in a file.

    record CUSTOMER
      NUMBER   8
      NAME    20
      filler   4
    end

    record LETTER
      ACCOUNT  8
      NAME    20
    end

    move CUSTOMER to LETTER
    slice LETTER(9:20)
    file LETTERS of LETTER

Build the program, and ask what it takes to make the number 10 bytes wide:

    stet release -o out/widen
    out/widen examples/letter.txt CUSTOMER.NUMBER --to 10

The second command prints this report:

    CUSTOMER.NUMBER grows from 8 to 10 bytes.

    Where the number goes
      [1] CUSTOMER(1:8) in NUMBER: the original
      [2] LETTER(1:8) in ACCOUNT: the whole number
          [1] -> [2] by line 12: move CUSTOMER to LETTER

    New layouts
      CUSTOMER, length 32
        field   position  width
        NUMBER  1         8 -> 10  holds [1]
        NAME    9 -> 11   20
        filler  29 -> 31  4 -> 2   gives up spare CUSTOMER(29:2)
      LETTER, length 28 -> 30
        field    position  width
        ACCOUNT  1         8 -> 10  holds [2]
        NAME     9 -> 11   20

    Fields that need attention
      none

    Moves and overlays that need attention
      none

    Slices that need attention
      line 13: LETTER(9:20) becomes LETTER(11:20)

    Files that need attention
      LETTERS: convert to the new layout of LETTER, length 28 -> 30

The report writes bytes as `(POSITION:LENGTH)`, with positions from 1. It says that the move takes
the number to LETTER.ACCOUNT, so that field grows too. CUSTOMER keeps its length by giving up two
bytes of filler, but LETTER has none, so its file has to be converted. The slice has to change, and
the move can stay as it is.

A *whole copy* is a place that all of the number's bytes can reach, side by side and in order, as
[1] and [2] are here. Each whole copy gets the new bytes at its end. A place that gets only a part
of the number isn't widened. [examples/bank.txt](examples/bank.txt) has one of those, as
[its report](examples/bank.out) shows.

Before you rely on a report, read [where the number can be missed](#where-the-number-can-be-missed)
and [what's proved and what's tested](#whats-proved-and-whats-tested).

## The command

    widen INVENTORY RECORD.FIELD --to WIDTH [--program NAME]

Give `-` as the inventory to read standard input. The exit code is 0 for a report, 1 for a mistake
in the inventory, 2 for a wrong argument or a file that can't be read, 3 if output was lost, and 4
if [copies of the number overlap](#overlapping-copies).

If several things are wrong, you're told of the first in this order: a mistake in the inventory, an
unknown field, a `--to` that isn't above the field's width, an unknown program, overlapping copies,
and a record that would be too long. All of those exit with 2, apart from the mistake and the
overlap.

## The inventory

    record CUSTOMER             # Each field is a name and a width in bytes.
      group KEY                 # A group names a run of fields. Groups can nest.
        KIND    1
        NUMBER  8
      end
      NAME     20
      filler    6
    end

    record WORK
      filler   35
    end

    record TAG
      TEXT      9
    end

    move CUSTOMER to WORK       # Copies from the left, and cuts short or pads with blanks.
    overlay TAG on WORK(1:9)    # TAG is another view of those bytes, and can't be longer.
    slice CUSTOMER.NAME(1:4)    # A program uses these bytes, which it finds by position.
    file CUSTMAST of CUSTOMER

Each side of a move or an overlay is `RECORD`, `RECORD.FIELD` or `RECORD.GROUP`, or a slice of one,
written `(POSITION:LENGTH)` with positions from 1. Records and statements can come in any order.
Names are made of letters, digits, `-` and `_`, and their case matters. Lines end with LF or CR LF,
and any other line break inside one is a mistake, even in a comment.

Declare a file with its longest layout, and lay its other layouts over that one.

## The report

A report has these parts, in this order.
- **The first line** gives the field's new width, which is always the one that you asked for.
- **Where the number goes** numbers each place, and gives the chain of operations that leads to it
  from the original. A chain of over six operations refers to the chain of the place before it.
- **New layouts** has each record that changes, with `old -> new` positions and widths. A field
  grows only if a whole copy of the number ends in it. The notes name the first place that brings
  that copy's last byte, and the spare bytes that are given up, by their old positions.
- **Fields** are listed where the layout is a guess. If a whole copy lies across several fields, at
  least one of them named, the last one grows, and you have to choose which should. If a named field
  gives up the blanks that a move pads the number with, check that its file has nothing else there.
- **Moves and overlays** are listed if they copy or blank only part of a whole copy, fill one from
  bytes that aren't widened, or name a group of filler that's given up entirely. Failing those, a
  move that begins a use is listed if its source and the buffer will both be longer than that use,
  since it would no longer be cut there. The others keep working, once their slices are changed,
  even if they pass on a part that an earlier operation split off.
- **Slices** are listed with their new bounds. One that cuts through a number is left to you.
- **Files** are listed if their layout changes, or if they hold a part of the number. Failing that,
  you're asked to check one if an overlay lays its whole record at position 1 of a longer record
  that gets any of the number. The first such record is named, and uses of buffers don't count.
- **Buffers** are listed if they have to be lengthened to fit their longest use, with the first use
  that needs that length.
- **Programs** are listed with the lines to edit, which are those listed above. One with none is to
  be rebuilt if it names a record whose layout changes, or a buffer that's lengthened.

The last two are there only if the inventory has [a buffer or a program](#buffers-and-programs), as
in [examples/buffer-lengthened.out](examples/buffer-lengthened.out).

[NOTES.md](NOTES.md) has the finer rules.

## Buffers and programs

A work area that's declared as a record mixes all the layouts that pass through it. Declare it as a
buffer, and each use of it is followed separately.

    buffer W 80                 # Buffers and records share one set of names.

    program POST                # Moves, overlays, slices and clears, in running order.
      move CUSTOMER to W        # A move to the bare name begins a use.
      move W(2:8) to W          # This reads that use, and then begins the next.
      clear W                   # So does this.
      move TAG to W(1:9)        # Anything else means the current use.
      overlay TAG on W
    end

A use lasts until the next one or the program's end, and is treated as a record of one filler field.
The one that's begun at line 22 is called `W@22`. The order of the lines decides only which use is
meant, and where a view lies: otherwise operations still run in any order, any number of times.

A record that's laid over something is a *view* of it, and a view stays where it's put. Each of its
bytes lies where the program's last overlay of that byte, above the line, put it. Once that use has
ended, repeat the overlay before you move or slice the byte. The same goes for a view of that view,
which goes along when the first is laid again.

The inventory has a mistake if:
- It names a buffer outside a program, before that program begins a use of it, as a file's record,
  or as an overlay's view.
- It clears anything but a whole buffer.
- A program is nested, has no `end`, is declared twice, or declares a record, a buffer or a file.
- A program lays a record over a buffer, even through another view, and names that record while no
  use that it's laid over is current. Repeat the overlay in each use that the view is to see.
- A move or a slice names a byte of a view while it lies on a use that has ended, even through
  another view, and even if an overlay further down lays it again.

## One program's part

Add `--program` to see only what one program's maintainer needs:

    out/widen examples/only-four-programs.txt A.N --to 10 --program POST

That prints [examples/only-four-programs.POST.out](examples/only-four-programs.POST.out). The answer
is still worked out from the whole inventory, but only what concerns that program is shown, as the
second line says. Its *records* are those that its own lines name, whole or in part, and the uses
that it begins. Every section is there, with `none` if it's empty:
- The places are the original, and those in its records. They keep their numbers from the full
  report. If a long chain would refer to a place that's left out, it's written out, back to a place
  that an earlier chain reaches, or to the original.
- The layouts, fields and files are those of its records. A file that you're asked to check is also
  shown if the longer record that's named is one of them.
- The moves, overlays and slices are those on its own lines.
- The buffers are those that it names, even if another program's use needs the new length.
- The only program is itself.

So a line outside every program, or a record that no program names, needs the full report. A record
that the program reaches only through someone else's overlay isn't one of its own, so that record's
layout and files are left out.

A refusal for overlapping copies is printed whole, since no program can be changed until it's
settled.

## Overlapping copies

If two whole copies of the number share a byte, and either ends in a named field, the inventory
can't settle the right widths, so no layouts are proposed. You get the places and their chains, and
then the overlapping pairs, as in
[examples/overlap-in-neighbor.out](examples/overlap-in-neighbor.out). A pair is left out if another
whole copy starts between its two. Copies that both end in filler each get their new bytes, and
neither copies that only touch nor parts of the number cause a refusal.

The usual cause is a work area that's shared by layouts with the number in different places. Follow
the chains of a pair back to where they meet. If each program reads back only what it put there,
declare it as a [buffer](#buffers-and-programs). If a layout is laid over unrelated areas or uses,
declare a copy of it for each. If a record really does get the number in both places, change the
programs so that they agree on one, or keep the two apart, and run this again.

## Where the number can be missed

In each of these cases the inventory is accepted, but the report may leave out a place that the
number really reaches, or a file that holds it.

**Branches and loops aren't followed.** Declare a record instead of a buffer if a line can see data
that isn't from the last use begun above it. That happens if a branch can skip the move or the
`clear`, if a loop comes back with a later use's data, or if one program leaves data for another,
even in a view that only one of them declares. With a buffer, the places that the number reaches in
those ways would be missed.

**A view of a view is taken to go along.** After `overlay V on W(1:8)`, `overlay U on V` and
`overlay V on W(9:8)`, U is taken to lie on W(9:8). If the inner view really stays behind in your
program, lay it on the buffer itself, as in `overlay U on W(1:8)`, or the number can be missed.

**Views have five more limits,** where the real view may see data that isn't followed. In each,
declare a record in place of every buffer that the view is laid over.
- If V is laid over two buffers, W and then X, and W goes on to a new use, V is taken to mean only
  X, and doesn't see W's new data.
- If V is laid over the buffer W and also over the record R, then R sees only the uses of W that V
  is laid over.
- In a program that doesn't lay V, V doesn't see what that program puts in W. Nor do the bytes of V
  that a program leaves out, if it lays only a part.
- Where V is named outside every program, it sees only the uses that it's laid over.
- If one program lays V over W, and another lays U over V, then in the first U sees only the uses of
  W that V is laid over.

**A file can be missed if it's declared with a shorter layout.** The inventory can't settle which
layouts a file has, so declare it with its longest. Otherwise you're only asked to check it, and
only if one overlay lays all of the shorter record at the start of the longer one.

## What's proved and what's tested

Stet's compiler proves some rules for every input, and the rest are tested. The numbers below are
those of the rules in [NOTES.md](NOTES.md). [src/routes.stet](src/routes.stet) and
[src/rules.stet](src/rules.stet) say what they mean, a byte at a time.

These are proved, for every inventory once it has been read:
1. Each byte of the number is found wherever some chain of operations can take it, and nowhere else.
   Every whole copy is found, and gets the new bytes at its end.
2. Each place that's found is the original, or an operation in the inventory carries those very
   bytes to it from an earlier place. No chain goes backward through a move. Each whole copy has
   such a chain to its last byte.
3. A field, a group or a record gets wider only if a whole copy ends in it. Each new position and
   width is what you get by counting the bytes that are kept and added.
4. A byte is never given up if the number can reach it, or if a slice has it. Nor is it if
   operations link it, in either direction, to such a byte or to one that a named field keeps. A
   named field gives up only the bytes that a number ending in it grows into, and never gets
   narrower. That a move fills those bytes with blanks is only tested.
5. Once its slices have their new bounds, an operation that isn't listed still copies the same data
   to the same fields. It carries the new bytes too, and drops only what both sides give up. It
   never overwrites or blanks just part of a whole copy, and neither side shrinks to nothing.
6. A slice is left to you just when it cuts through a whole copy. Any other picks out the same data
   as before, with its new bounds if it's given some. A file is listed if its record gains or loses
   a byte. A slice or a file that gets a part of the number is listed. So is a file whose whole
   record is laid at the start of a longer one that gets some of the number, uses of buffers
   apart. If you're asked to check a record, it's the first of those.
7. In the new layouts, your field has exactly the width that you asked for. You're refused for an
   overlap just when two whole copies share a byte and either ends in a named field.
8. Each byte that a named field gives up is listed, and so is each whole copy that a named field
   shares with another field.

These are proved of buffers and programs:
- A buffer's new length fits every use, and is either its old length or one that a use needs. A move
  that begins a use is listed if its source and the buffer will both be longer than that use. The
  rest of rule 11, on the extra bytes that a move takes out of a lengthened buffer, isn't proved.
- A program's lines to edit include each of its operations and slices that's listed. A program that
  isn't listed names no record that changes, and no buffer that's lengthened.
- `--program` selects just that program's operations, slices, buffers and entry, the records that
  its lines name, and the uses that it begins. Without it, everything is selected.

The proofs have these limits:
- They take each use of a buffer as a separate record, with that use's own length. So they don't
  cover data that a branch, a loop or a view really takes from one use to another. See
  [where the number can be missed](#where-the-number-can-be-missed).
- They begin after the inventory and the arguments are read. So it's only tested which use a line
  means, which records are uses, and which lines and buffers are a program's.
- They end before the report is written: "listed" and "selects" above are decisions, and printing
  them is only tested.
- They don't say that a run ends, or can't panic.

These are only tested, on examples and against byte-by-byte models on random inventories:
- The printed report is right. Tests read it back, run its chains, and check its first line, places,
  positions, widths and attention lists, and which pairs a refusal names.
- An odd line break doesn't hide a statement, and very long fields don't stall a run.
- The blanks that a move pads the number with are found, on every chain.
- Reordering the programs, moves and overlays changes no width or position, and no refusal (rule 9).
- Each line means the right use, and a view is refused where it may not be named (rule 10). Each use
  gets the answer that a record declared by hand would, and running the programs in order takes the
  number only to places that are printed. Those programs lay any part of a view anywhere, at any
  line: over either of two buffers, a record, another view or itself.
- A lengthened buffer is listed with the first use that needs its new length.
- What `--program` prints is what you'd pick out of the full report, with the same widths, positions
  and lines, or else the whole refusal (rule 12). Its chains lead all the way from the original.
- All the spare filler is found, a record that no operation names uses all that it needs, and no
  record gets shorter. A plan that used no filler would pass the proofs.
- No field, operation, slice, file or program is listed without need.

Examples alone test the arguments, the messages for a mistake in the inventory, which filler is
chosen, that joined records and padded fields use their spare bytes at all, and that many programs
that pass one message on don't stall a run. They also test that the first report above is real.

Every run checks that a record's fields follow one another, and that operations name records that
exist.

## Speed

The work goes by ranges, so a long field costs little more than a short one. On a small machine,
100,000 records with 500,000 moves take about 3 seconds and 300 MB, and 100,000 uses, of one buffer
or many, about a second, even if they pass on a record with hundreds of fillers or a header that's
stripped. Some shapes cost more:
- A move that shifts a record onto itself takes a step for each shift, even in filler: 10 million
  take 2 seconds. If all that it shifts is spare, and the record gets the number, each use that
  copies it takes those steps too: 3,200 bytes and 2,000 uses take a second and 400 MB.
- Time grows with the square of the number of separate fillers in one record: 100,000 of them take
  up to 9 seconds.
- It grows with the square of a chain's length too, if each record in it takes a different length of
  the same filler, or uses a little more of the same padding: 8,000 such records take 3 seconds.
- One record that's moved to very many lengths of filler, all of which has to stay, takes a pass
  over those moves for each length: 100,000 records with 4,000 lengths take up to 45 seconds.
- A place is followed again when a chain brings it more blanks, at most once for each byte that you
  add. If you add 10,000 bytes, a chain of 10,000 ever wider fields can take 7 seconds.
- Each program that lays a view over a buffer goes through all the views of that view that are
  declared outside programs: 100,000 programs with 100 such views take under a second.
- A chain of views is followed again after a view that's connected to it is left on an old use. If
  an overlay outside programs shifts a view onto itself, that takes a step for each shift.
