# widen

Shows everything that must change when a field is made longer. Given record layouts and the moves,
overlays and slices that programs do on them, it follows the field's bytes to every place they can
reach, even inside larger records and filler. It proposes new widths and offsets, uses spare filler
where it can, and lists the operations, slices and files that need attention. It changes no files.

    stet release -o out/widen
    out/widen examples/bank.txt CUSTOMER.NUMBER --to 10

That prints [examples/bank.out](examples/bank.out). Give `-` to read standard input. The exit code
is 0 for a report, 1 for a mistake in the inventory, 2 for a wrong argument or a file that can't be
read, and 3 if output was lost.

## The inventory

    record CUSTOMER             # Each field is a name and a width in bytes.
      group KEY                 # A group names a run of fields. Groups can nest.
        KIND    1
        NUMBER  8
      end
      NAME     20
      filler    6
    end

    record WORK
      filler   35
    end

    record TAG
      TEXT      9
    end

    move CUSTOMER to WORK       # Copies from the left, and cuts short or pads with blanks.
    overlay TAG on WORK(1:9)    # TAG is another view of those bytes, and can't be longer.
    slice CUSTOMER.NAME(1:4)    # A program uses these bytes, which it finds by position.
    file CUSTMAST of CUSTOMER

Each side of a move or an overlay is `RECORD`, `RECORD.FIELD` or `RECORD.GROUP`, or a slice of one,
written `(POSITION:LENGTH)` with positions from 1. Records and statements can come in any order.
Names are made of letters, digits, `-` and `_`, and their case matters.

## The report

- **Where the number goes** numbers each place, and gives the chain of operations that leads to it
  from the original. A chain of over six operations refers to the chain of the place before it.
- **New layouts** has each record that changes, with `old -> new` positions and widths. A field
  grows only if a whole copy of the number ends in it. The notes say which place that is, and which
  spare bytes are given up, by their old positions.
- **Moves and overlays** are listed if they copy or blank only part of a number, or fill one from
  bytes that aren't widened. The others keep working, once their slices are changed.
- **Slices** are listed with their new bounds. One that cuts through a number is left to you.
- **Files** are listed if their layout changes, or if they hold a part of the number.

[NOTES.md](NOTES.md) has the finer rules, and the questions that the spec leaves open.

## What's proved and what's tested

Proved, for every inventory once it has been read:
- Each place in the trace is the original, or a listed operation carries those very bytes to it from
  an earlier place. No chain goes backward through a move.
- Each whole copy that the trace reports has such a chain to its last byte, which is where the new
  bytes go. So sharing a record with the number is never enough.
- The bytes chosen for cutting are among those that were found to be spare.

Only tested, on examples and against byte-by-byte models on random inventories:
- No place is missed, and a whole copy has all of the number's bytes.
- The bytes found to be spare carry no meaningful data.
- The new widths and offsets are right, an operation that isn't listed still lines up, and the right
  slices and files are listed.

Reading the inventory and wording the report are tested on examples.

## Speed

The work goes by ranges, so a long field costs no more than a short one. On a small machine, 100,000
records with 500,000 moves take about 3 seconds and 300 MB. Two shapes cost more. A move that shifts
a record onto itself makes a place for each shift, and time grows with the square of the number of
separate fillers in one record: 100,000 of them take 9 seconds.
