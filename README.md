# widen

Shows everything that must change when a field is made longer. Given record layouts and the moves,
overlays and slices that programs do on them, it follows the field's bytes to every place they can
reach, even inside larger records and filler. It proposes new widths and offsets, uses spare filler
where it can, and lists the fields, operations, slices, files, buffers and programs that need
attention. It changes no files.

    stet release -o out/widen
    out/widen examples/bank.txt CUSTOMER.NUMBER --to 10

That prints [examples/bank.out](examples/bank.out). Give `-` to read standard input. The exit code
is 0 for a report, 1 for a mistake in the inventory, 2 for a wrong argument or a file that can't be
read, 3 if output was lost, and 4 if [copies of the number overlap](#overlapping-copies). The
inventory is checked first, then the field, a `--to` that isn't above its width, the name after
`--program`, overlapping copies, and last a record that would be too long, which also exits with 2.

## The inventory

    record CUSTOMER             # Each field is a name and a width in bytes.
      group KEY                 # A group names a run of fields. Groups can nest.
        KIND    1
        NUMBER  8
      end
      NAME     20
      filler    6
    end

    record WORK
      filler   35
    end

    record TAG
      TEXT      9
    end

    move CUSTOMER to WORK       # Copies from the left, and cuts short or pads with blanks.
    overlay TAG on WORK(1:9)    # TAG is another view of those bytes, and can't be longer.
    slice CUSTOMER.NAME(1:4)    # A program uses these bytes, which it finds by position.
    file CUSTMAST of CUSTOMER

Each side of a move or an overlay is `RECORD`, `RECORD.FIELD` or `RECORD.GROUP`, or a slice of one,
written `(POSITION:LENGTH)` with positions from 1. Records and statements can come in any order.
Names are made of letters, digits, `-` and `_`, and their case matters. Lines end with LF or CR LF,
and any other line break inside one is a mistake, even in a comment.

**Declare a file with its longest layout,** and lay the others over that. The inventory can't settle
which layouts a file has. If it's declared with a shorter one, you're only asked to check it, and
only if one overlay lays all of that record at the start of the longer one.

## Buffers and programs

A work area that's declared as a record mixes all the layouts that pass through it. Declare it as a
buffer, and each use of it is followed separately.

    buffer W 80                 # Buffers and records share one set of names.

    program POST                # Moves, overlays, slices and clears, in running order.
      move CUSTOMER to W        # A move to the bare name begins a use.
      move W(2:8) to W          # This reads that use, and then begins the next.
      clear W                   # So does this.
      move TAG to W(1:9)        # Anything else means the current use.
      overlay TAG on W
    end

A use lasts until the next one or the program's end, and is treated as a record of one filler field.
The one that's begun at line 22 is called `W@22`. The order of the lines decides only which use is
meant, and where a view lies: otherwise operations still run in any order, any number of times.

**Branches and loops aren't followed.** Declare a record instead of a buffer if a line can see data
that isn't from the last use begun above it. That happens if a branch can skip the move or the
`clear`, if a loop comes back with a later use's data, or if one program leaves data for another,
even in a view that only one of them declares. With a buffer, the places that the number reaches in
those ways would be missed.

**A view stays where it's put.** Each byte of it lies where the program's last overlay of that byte,
above the line, put it. Once that use has ended, repeat the overlay before you move or slice the
byte. The same goes for a view of that view, which goes along when the first is laid again. If the
inner view really stays behind in your program, lay it on the buffer itself, or the number can be
missed.

**Views have five limits.** Each of these is accepted, though the real view may see data that isn't
followed. In each, declare a record in place of every buffer that the view is laid over.
- **A view of two buffers.** If V is laid over W and then X, and W goes on to a new use, V is taken
  to mean only X, and doesn't see W's new data.
- **A record that the view is also laid over.** If V is laid over W and over the record R, then R
  sees only the uses of W that V is laid over.
- **The view in a program that doesn't lay it.** There V doesn't see what that program puts in W.
  Nor do the bytes of V that a program leaves out, if it lays only a part.
- **A view that's named outside every program.** There V sees only the uses that it's laid over.
- **A view of a view that's laid in another program.** If one program lays V over W, and another
  lays U over V, then in the first U sees only the uses of W that V is laid over.

These are mistakes:
- Naming a buffer outside a program, before that program begins a use of it, as a file's record, or
  as an overlay's view.
- Clearing anything but a whole buffer.
- A program that's nested, unended or declared twice, or that declares a record, a buffer or a file.
- In a program that lays a record over a buffer, even through another view, naming that record while
  no use that it's laid over is current. Repeat the overlay in each use that the view is to see.
- A move or a slice that names a byte of a view while it lies on a use that has ended, even through
  another view, and even if an overlay further down lays it again.

## The report

- **The first line** gives the field's new width, which is always the one that you asked for.
- **Where the number goes** numbers each place, and gives the chain of operations that leads to it
  from the original. A chain of over six operations refers to the chain of the place before it.
- **New layouts** has each record that changes, with `old -> new` positions and widths. A field
  grows only if a whole copy of the number ends in it. The notes name the first place that brings
  that copy's last byte, and the spare bytes that are given up, by their old positions.
- **Fields** are listed where the layout is a guess. If a whole copy lies across several fields, at
  least one of them named, the last one grows, and you have to choose which should. If a named field
  gives up the blanks that a move pads the number with, check that its file has nothing else there.
- **Moves and overlays** are listed if they copy or blank only part of a whole copy, fill one from
  bytes that aren't widened, or name a group of filler that's given up entirely. Failing those, a
  move that begins a use is listed if its source and the buffer will both be longer than that use,
  since it would no longer be cut there. The others keep working, once their slices are changed.
- **Slices** are listed with their new bounds. One that cuts through a number is left to you.
- **Files** are listed if their layout changes, or if they hold a part of the number. Failing that,
  you're asked to check one if an overlay lays its whole record at position 1 of a longer record
  that gets any of the number. The first such record is named, and uses of buffers don't count.
- **Buffers** are listed if they have to be lengthened to fit their longest use, with the first use
  that needs that length.
- **Programs** are listed with the lines to edit, which are those listed above. One with none is to
  be rebuilt if it names a record whose layout changes, or a buffer that's lengthened.

The last two are there only if the inventory has a buffer or a program, as in
[examples/buffer-lengthened.out](examples/buffer-lengthened.out).

[NOTES.md](NOTES.md) has the finer rules.

## One program's part

    out/widen examples/only-four-programs.txt A.N --to 10 --program POST

That prints [examples/only-four-programs.POST.out](examples/only-four-programs.POST.out). The answer
is still worked out from the whole inventory, but only what concerns that program is shown, as the
second line says. Its *records* are those that its own lines name, whole or in part, and the uses
that it begins. Every section is there, with `none` if it's empty:
- **Places:** the original, and those in its records. They keep their numbers from the full report.
  If a long chain would refer to a place that's left out, it's written out, back to a place that an
  earlier chain reaches, or to the original.
- **Layouts, fields and files:** those of its records. A file that you're asked to check is also
  shown if the longer record that's named is one of them.
- **Moves, overlays and slices:** those on its own lines.
- **Buffers:** those that it names, even if another program's use needs the new length.
- **Programs:** its own entry.

So a line outside every program, or a record that no program names, needs the full report.

A name that's no program's exits with 2. A refusal for overlapping copies is printed whole, since no
program can be changed until it's settled.

## Overlapping copies

If two whole copies of the number share a byte, and either ends in a named field, the inventory
can't settle the right widths, so no layouts are proposed. You get the places and their chains, and
then the overlapping pairs, as in
[examples/overlap-in-neighbor.out](examples/overlap-in-neighbor.out). A pair is left out if another
whole copy starts between its two. Copies that both end in filler each get their new bytes, and
neither copies that only touch nor parts of the number cause a refusal.

The usual cause is a work area that's shared by layouts with the number in different places. Follow
the chains of a pair back to where they meet. If each program reads back only what it put there,
declare it as a [buffer](#buffers-and-programs). If a layout is laid over unrelated areas or uses,
declare a copy of it for each. If a record really does get the number in both places, change the
programs so that they agree on one, or keep the two apart, and run this again.

## What's proved and what's tested

The numbers are those of the rules in NOTES.md. [src/routes.stet](src/routes.stet) and
[src/rules.stet](src/rules.stet) say what they mean, a byte at a time.

Proved, for every inventory once it has been read:
1. Each byte of the number is found wherever some chain of operations can take it, and nowhere else.
   A *whole copy* is a place that all of its bytes can reach, side by side and in order. Every whole
   copy is found, and gets the new bytes at its end.
2. Each place that's found is the original, or an operation in the inventory carries those very
   bytes to it from an earlier place. No chain goes backward through a move. Each whole copy has
   such a chain to its last byte.
3. A field, a group or a record gets wider only if a whole copy ends in it. Each new position and
   width is what you get by counting the bytes that are kept and added.
4. A byte is never given up if the number can reach it, or if a slice has it. Nor is it if
   operations link it, in either direction, to such a byte or to one that a named field keeps. A
   named field gives up only the bytes that a number ending in it grows into, and never gets
   narrower. That a move fills those bytes with blanks is only tested.
5. Once its slices have their new bounds, an operation that isn't listed still copies the same data
   to the same fields. It carries the new bytes too, and drops only what both sides give up. It
   never overwrites or blanks just part of a whole copy, and neither side shrinks to nothing.
6. A slice is left to you just when it cuts through a whole copy. Any other picks out the same data
   as before, with its new bounds if it's given some. A file is listed if its record gains or loses
   a byte. A slice or a file that gets a part of the number is listed. So is a file whose whole
   record is laid at the start of a longer one that gets some of the number, uses of buffers
   apart. If you're asked to check a record, it's the first of those.
7. In the new layouts, your field has exactly the width that you asked for. You're refused for an
   overlap just when two whole copies share a byte and either ends in a named field.
8. Each byte that a named field gives up is listed, and so is each whole copy that a named field
   shares with another field.

And for buffers and programs:
- A buffer's new length fits every use, and is either its old length or one that a use needs. A move
  that begins a use is listed if its source and the buffer will both be longer than that use. The
  rest of rule 11, on the extra bytes that a move takes out of a lengthened buffer, isn't proved.
- A program's lines to edit include each of its operations and slices that's listed. A program that
  isn't listed names no record that changes, and no buffer that's lengthened.
- `--program` selects just that program's operations, slices, buffers and entry, the records that
  its lines name, and the uses that it begins. Without it, everything is selected.

Where the proofs stop:
- They take each use of a buffer as a separate record, with that use's own length. So they don't
  cover data that a branch, a loop or a view really takes from one use to another, and the number
  can be missed there. See [the limits on buffers](#buffers-and-programs).
- They begin after the inventory and the arguments are read. So it's only tested which use a line
  means, and which lines and buffers are a program's.
- They end before the report is written: "listed" and "selects" above are decisions, and printing
  them is only tested.
- They don't say that a run ends, or can't panic.

Only tested, on examples and against byte-by-byte models on random inventories:
- The printed report. Tests read it back, run its chains, and check its first line, places,
  positions, widths and attention lists, and which pairs a refusal names.
- An odd line break doesn't hide a statement, and very long fields don't stall a run.
- The blanks that a move pads the number with are found, on every chain.
- Reordering the programs, moves and overlays changes no width or position, and no refusal (rule 9).
- Which use a line means, and when a view may be named (rule 10). Each use gets the answer that a
  record declared by hand would, and running the programs in order takes the number only to places
  that are printed. Those programs lay any part of a view anywhere, at any line: over either of two
  buffers, a record, another view or itself.
- Which use a buffer is lengthened for.
- What `--program` prints is what you'd pick out of the full report, with the same widths, positions
  and lines, or else the whole refusal (rule 12). Its chains lead all the way from the original.
- All the spare filler is found, a record that no operation names uses all that it needs, and no
  record gets shorter. A plan that used no filler would pass the proofs.
- No field, operation, slice, file or program is listed without need.

Only tested on examples: the arguments, the messages for a mistake in the inventory, which filler
is chosen, that joined records and padded fields use their spare bytes at all, and that many
programs that pass one message on don't stall a run.

Checked on every run: a record's fields follow one another, and operations name records that exist.

## Speed

The work goes by ranges, so a long field costs little more than a short one. On a small machine,
100,000 records with 500,000 moves take about 3 seconds and 300 MB, and 100,000 uses, of one buffer
or many, about a second, even if they pass on a record with hundreds of fillers or a header that's
stripped. Some shapes cost more:
- A move that shifts a record onto itself takes a step for each shift, even in filler: 10 million
  take 2 seconds. If all that it shifts is spare, and the record gets the number, each use that
  copies it takes those steps too: 3,200 bytes and 2,000 uses take a second and 400 MB.
- Time grows with the square of the number of separate fillers in one record: 100,000 of them take
  up to 9 seconds.
- It grows with the square of a chain's length too, if each record in it takes a different length of
  the same filler, or uses a little more of the same padding: 8,000 such records take 3 seconds.
- One record that's moved to very many lengths of filler, all of which has to stay, takes a pass
  over those moves for each length: 100,000 records with 4,000 lengths take up to 45 seconds.
- A place is followed again when a chain brings it more blanks, at most once for each byte that you
  add. If you add 10,000 bytes, a chain of 10,000 ever wider fields can take 7 seconds.
- Each program that lays a view over a buffer goes through all the views of that view that are
  declared outside programs: 100,000 programs with 100 such views take under a second.
- A chain of views is followed again after a view that's connected to it is left on an old use. If
  an overlay outside programs shifts a view onto itself, that takes a step for each shift.
