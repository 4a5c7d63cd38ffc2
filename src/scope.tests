// These tests judge what --program prints.
import ./main { analyze }
import ./printed { section }
import ./samples

test "a long chain is written out through the places that are left out, but only once" {
  var text = ""
  for i in 0..7 { text.add("move R{i} to R{i + 1}\n") }
  text.add("move R6 to R8\nmove R7 to R9\n")
  text.add("program P\nslice R7(1:1)\nslice R8(1:1)\nslice R9(1:1)\nend\n")
  for i in 0..10 { text.add(samples.expand("R{i} X:1")) }

  expect section(analyze(text, "R0.X", 2, "P"), "Where the number goes").join("\n") == """
    [1] R0(1:1) in X: the original
    [8] R7(1:1) in X: the whole number
    [1] -> [2] by line 1: move R0 to R1
    [2] -> [3] by line 2: move R1 to R2
    [3] -> [4] by line 3: move R2 to R3
    [4] -> [5] by line 4: move R3 to R4
    [5] -> [6] by line 5: move R4 to R5
    [6] -> [7] by line 6: move R5 to R6
    [7] -> [8] by line 7: move R6 to R7
    [9] R8(1:1) in X: the whole number
    the chain of [7], and then
    [7] -> [9] by line 8: move R6 to R8
    [10] R9(1:1) in X: the whole number
    the chain of [8], and then
    [8] -> [10] by line 9: move R7 to R9
    """
}
