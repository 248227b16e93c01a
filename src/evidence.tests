import ./samples { machine_with, model_of }

test "each experiment is shown beside its conclusion" {
  model = model_of(machine_with(4, [0b0001, 0b0001, 0b0110, 0b1011]))
  expect format_evidence(model, ["a", "b", "c", "d"]) == """

    Calibration
    -----------
    Nops need no unit, so they show the width: how many instructions start in a cycle.

      program   cycles  so
      empty          4  starting up takes 4
      840 nops     214  the width is 4

    Chains
    ------
    A chain of n dependent copies takes 4 + n * delay cycles.

         n=1  n=10  n=100  delay
      a    6    24    204      2
      b    6    24    204      2
      c    6    24    204      2
      d    6    24    204      2

    Bursts
    ------
    840 independent copies take 4 + 840 / units + delay - 1 cycles.

         cycles  units
      a     845  1
      b     845  1
      c     425  2
      d     285  3

    Mixes
    -----
    Each mix is filled to the width with nops, and repeated 100 times. It starts once a
    cycle if each of its instructions can have a unit to itself, and loses time if not.

          mix      cycles  lost  so
      M1  a b         205   100  a and b have just the same units
      M2  a c c       105     0  a and c share no unit
      M3  c d d d     105     0  c and d share at most 1 unit
      M4  a d d d     139    34  a and d share 1 unit

    """
}

test "a count for a larger group is shown, and one that fills the width is only a lower bound" {
  (triangle, star) = ([u8(0b011), 0b110, 0b101], [u8(0b0011), 0b0101, 0b1001])
  expect format_evidence(model_of(machine_with(4, triangle)), ["a", "b", "c"])
    .contains("a, b, c have 3 units in all")
  expect format_evidence(model_of(machine_with(4, star)), ["a", "b", "c"])
    .contains("a, b, c have 4 or more units in all")
}
