import ./samples { machine_with, model_of }

test "a doubt shows both layouts, and a miss by either one counts" {
  trials = [
    Trial { program_size: 20, predicted: [30, 30], measured: 30 },
    Trial { program_size: 40, predicted: [50, 47], measured: 50 },
  ]

  expect format_conclusions(model_of(machine_with(3, [0b011, 0b110])), trials, ["a", "b"]) == """

    Inferred model
    --------------
    Width 3, start-up 4.
    IN DOUBT: 2 layouts fit all the measurements, so none is picked.
    The machine is too narrow for any program to tell them apart. Here they are.

         delay  layout A  layout B
      a      2  u0 u1     u0 u1
      b      2  u0 u2     u2 u3

    Who competes
    ------------
    Two instructions share a unit in all the layouts that fit (X), none (.) or some (?).

         a  b  evidence
      a     ?  M1
      b  ?     M1

    Predictions
    -----------
    1 of 2 fresh random programs were predicted exactly.
    The worst error was 3 cycles. These are the first few.

      instructions  layout A  layout B  measured
                20        30        30        30
                40        50        47        50

    """
}

test "a miss counts even if its program isn't one of those listed" {
  var trials = List.filled(1000, Trial { program_size: 20, predicted: [30], measured: 30 })
  trials[500].measured = 37
  trials[999].measured = 29
  report = format_conclusions(model_of(machine_with(2, [1])), trials, ["a"])
  expect report.contains("998 of 1000 fresh") and report.contains("The worst error was 7 cycles.")
}
