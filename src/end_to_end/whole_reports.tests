// Two reports, word for word.
import server/scenarios { run_command, write_file }
import /src/main { with_tool }
import ./tool { answered, report_on }

test "a settled report goes from the experiments to the true machine" with scenarios {
  with_tool(() => {
    write_file("friend.txt", "width 4\nstartup 5\nadd 1 a b\nmul 4 b c\nload 3 a c\ndiv 20 d\n")
    expect run_command("friend.txt --seed 1 --reveal") == answered("""
      Timing a described machine, with seed 1.

      Calibration
      -----------
      Nops need no unit, so they show the width: how many instructions start in a cycle.

        program   cycles  so
        empty          5  starting up takes 5
        840 nops     215  the width is 4

      Chains
      ------
      A chain of n dependent copies takes 5 + n * delay cycles.

              n=1  n=10  n=100  delay
        add     6    15    105      1
        mul     9    45    405      4
        load    8    35    305      3
        div    25   205   2005     20

      Bursts
      ------
      840 independent copies take 5 + 840 / units + delay - 1 cycles.

              cycles  units
        add      425  2
        mul      428  2
        load     427  2
        div      864  1

      Mixes
      -----
      Each mix is filled to the width with nops, and repeated 100 times. It starts once a
      cycle if each of its instructions can have a unit to itself, and loses time if not.

            mix                cycles  lost  so
        M1  add add div           124     0  add and div share no unit
        M2  add mul mul           108     0
            add add mul mul       142    34  add and mul share 1 unit
        M3  mul mul div           124     0  mul and div share no unit
        M4  load load mul         108     0
            load load mul mul     142    34  mul and load share 1 unit
        M5  add load load         107     0
            add add load load     141    34  add and load share 1 unit
        M6  load load div         124     0  load and div share no unit
        M7  add load load mul     142    34  add, mul, load have 3 units in all

      Inferred model
      --------------
      Width 4, start-up 5.
      SETTLED: only one layout of up to 8 units fits all the measurements.

              delay  units
        add       1  u0 u1
        mul       4  u0 u2
        load      3  u1 u2
        div      20  u3

      Who competes
      ------------
      Two instructions share a unit in all the layouts that fit (X), none (.) or some (?).

              add  mul  load  div  evidence
        add        X    X     .    M1 M2 M5 M7
        mul   X         X     .    M2 M3 M4 M7
        load  X    X          .    M4 M5 M6 M7
        div   .    .    .          M1 M3 M6

      Predictions
      -----------
      1000 of 1000 fresh random programs were predicted exactly.
      The worst error was 0 cycles. These are the first few.

        instructions  predicted  measured
                 169        160       160
                 112         58        58
                 184         93        93
                 151        300       300
                 131         68        68

      # The true machine
      width 4
      startup 5
      add 1 u0 u1
      mul 4 u0 u2
      load 3 u1 u2
      div 20 u3

      """)
  })
}

test "a report in doubt shows and scores both layouts" with scenarios {
  with_tool(() => {
    expect report_on("width 3\nstartup 2\nadd 1 a b\nmul 4 b c\n") == """
      Timing a described machine, with seed 1.

      Calibration
      -----------
      Nops need no unit, so they show the width: how many instructions start in a cycle.

        program   cycles  so
        empty          2  starting up takes 2
        840 nops     282  the width is 3

      Chains
      ------
      A chain of n dependent copies takes 2 + n * delay cycles.

             n=1  n=10  n=100  delay
        add    3    12    102      1
        mul    6    42    402      4

      Bursts
      ------
      840 independent copies take 2 + 840 / units + delay - 1 cycles.

             cycles  units
        add     422  2
        mul     425  2

      Mixes
      -----
      Each mix is filled to the width with nops, and repeated 100 times. It starts once a
      cycle if each of its instructions can have a unit to itself, and loses time if not.

            mix          cycles  lost  so
        M1  add mul mul     105     0  add and mul share at most 1 unit

      Inferred model
      --------------
      Width 3, start-up 2.
      IN DOUBT: 2 layouts fit all the measurements, so none is picked.
      The machine is too narrow for any program to tell them apart. Here they are.

             delay  layout A  layout B
        add      1  u0 u1     u0 u1
        mul      4  u0 u2     u2 u3

      Who competes
      ------------
      Two instructions share a unit in all the layouts that fit (X), none (.) or some (?).

             add  mul  evidence
        add       ?    M1
        mul  ?         M1

      Predictions
      -----------
      1000 of 1000 fresh random programs were predicted exactly.
      The worst error was 0 cycles. These are the first few.

        instructions  layout A  layout B  measured
                 113        44        44        44
                 110        46        46        46
                 125        61        61        61
                  25        12        12        12
                 137        61        61        61

      """
  })
}
