// The tables that the command prints.
import server/scenarios { run_command }
import ./main { with_tool }

test "scales lists each scale with its formula" with scenarios {
  with_tool(() => {
    lines = run_command("scales").stdout.lines().map(line => Text(line))
    expect lines[0] == "C    x       multiplies and divides, with D"
    expect lines[4] == "A    x²      squares of D"
  })
}

test "stretches lists a scale's pattern" with scenarios {
  with_tool(() => {
    expect run_command("stretches C").stdout == """
      from        to          step        divisions
      1           2           0.01        100
      2           4           0.02        100
      4           10          0.05        120

      """
    expect run_command("stretches l --length 100 --gap 1").stdout.ends_with("0.01        100\n")
  })
}

test "ticks measures from the starting mark, which is the high end of an inverted scale"
    with scenarios {
  with_tool(() => {
    expect run_command("ticks D").stdout.contains("\n1.99        74.713\n2           75.257\n2.02 ")
    expect run_command("ticks CI").stdout.ends_with("\n10          0.000\n")
  })
}

test "a listing has a row for each tick or stretch, by rising value" with scenarios {
  with_tool(() => {
    ticks = run_command("ticks CI -l 100 -g 4")
    expect ticks.exit_code == 0 and ticks.stdout == """
      value       mm
      1           100.000
      1.2         92.082
      1.4         85.387
      1.6         79.588
      1.8         74.473
      2           69.897
      2.5         60.206
      3           52.288
      3.5         45.593
      4           39.794
      4.5         34.679
      5           30.103
      6           22.185
      7           15.490
      8           9.691
      9           4.576
      10          0.000

      """

    stretches = run_command("stretches S")
    expect stretches.exit_code == 0 and stretches.stdout == """
      from        to          step        divisions
      5.8         10          0.05        84
      10          20          0.1         100
      20          30          0.2         50
      30          60          0.5         60
      60          70          1           10
      70          80          2           5
      80          90          10          1

      """
  })
}
