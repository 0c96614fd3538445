// Tests of write --round.
import server/scenarios { CommandResult, run_command }
import /src/main { lines, refused, with_tool }

fn rounded(count: Int, stdout: Str) -> CommandResult {
  CommandResult { stdout, stderr: "fortfmt: numbers rounded: {count}\n" }
}

test "write --round rounds each number to its descriptor, and counts those that changed"
    with scenarios {
  with_tool(() => {
    expect run_command(
      "write '(A4,3F5.1)' --round",
      input: "id,a,b,c\nBERN,12.600000000000001,-4.3999999999999995,12.34\n007,1.5,2,3.10\n",
    ) == rounded(3, "BERN 12.6 -4.4 12.3\n007   1.5  2.0  3.1\n")
    expect run_command(
      "write '(4F6.2,2I3)' --round --no-header",
      input: "1.005,-2.675,0.125,0.12499999999999999999,2.5,-0.5\n",
    ) == rounded(6, "  1.01 -2.68  0.13  0.12  3 -1\n")
    expect run_command(
      "write '(4F6.1,I3)' --round --no-header",
      input: "-0.04,-0.0,9.96,1e-30,-0.4\n",
    ) == rounded(4, "   0.0  -0.0  10.0   0.0  0\n")
    expect run_command(
      "write '(E11.3,ES10.2,EN12.2,G10.3,1PD10.2)' --round --no-header",
      input: "0.0012345,99960,12345.6,12.345,1235\n",
    ) == rounded(5, "  0.123E-02  1.00E+05   12.35E+03  12.3      1.24D+03\n")
    expect run_command(
      "write '(F5.1,2PF6.1)' --round --implied --no-header",
      input: "12.35,0.12345\n",
    ) == rounded(2, "  124   123\n")
    expect run_command("write '(1PG10.3,2PF6.1)' --round --no-header", input: "12.345,0.12345\n")
      == rounded(2, " 1.230E+01  12.3\n")
  })
}

test "only write rounds, and only with --round" with scenarios {
  with_tool(() => {
    expect run_command("write '(F5.1)'", input: "t\n12.34\n12.600000000000001\n")
      == refused(1, `line 3: t "12.600000000000001" can't be written exactly as F5.1`, "12.34\n")
    expect run_command("{each("read", "check", "explain")} '(F5.1)' --round").exit_code == 2
  })
}

test "what needs no rounding is written as it is without --round, with no note" with scenarios {
  with_tool(() => {
    expect run_command(
      "write '(A4,F5.3,F5.1,I2,L2,F4.1,E8.0)' --no-header {each("", "--round")}",
      input: "1.25,123.00,-0.000,2.0,T,<overflow>,1.25\n",
    ) == CommandResult { stdout: "1.25 123. -0.0 2 T****.125E+01\n" }
  })
}

test "a rounded number that doesn't fit is refused, and not rounded further" with scenarios {
  with_tool(() => {
    expect run_command("write '(I3)' --round", input: "height\n999.4\n999.5\n7\n") == refused(
      1,
      `line 3: height "999.5" rounds to 1000, which can't be written exactly as I3`,
      stdout: "999\n",
    )
    expect run_command("write '(F5.2)' --round", input: "t\n123.456\n123.004\n1234.567\n")
      == refused(
        1,
        `line 4: t "1234.567" rounds to 1234.57, which can't be written exactly as F5.2`,
        stdout: "12346\n12300\n",
      )
  })
}

test "rounding makes no measurement of a code, and no code of a measurement" with scenarios {
  with_tool(() => {
    command = "write '(F6.1,I2)' --round --missing t=-99.99,-99.9"
    expect run_command(command, input: "t,n\n-99.99,1\n-99.990,2\n,\n-99.98,4\n") == CommandResult {
      stdout: "-99.99 1\n-99.99 2\n-99.99  \n-100.0 4\n",
      stderr: lines([
        "fortfmt: numbers left blank, which Fortran reads as zero: 1 (see --missing)",
        "fortfmt: numbers rounded: 1",
      ]),
    }

    expect run_command("{command} {each("", "--implied")}", input: "t,n\n-99.94,1\n")
      == refused(1, `line 2: t "-99.94" rounds to -99.9, which can't be written exactly as F6.1`)
  })
}

test "write fills empty cells and rounds the others in one run" with scenarios {
  with_tool(() => {
    expect run_command(
      "write '(I6,F6.1)' --missing -99.9,-9999 --round",
      input: "n,t\n,12.35\n2.5,\n1,-99.94\n",
    )
      == refused(
        1,
        `line 4: t "-99.94" rounds to -99.9, which can't be written exactly as F6.1`,
        stdout: " -9999  12.4\n     3 -99.9\n",
      )
  })
}

test "fields that share columns have to agree once they're rounded" with scenarios {
  with_tool(() => {
    command = "write '(F4.1,T1,I2)' --round"
    expect run_command(command, input: "t,n\n12.96,12.96\n") == rounded(2, "13.0\n")
    expect run_command(command, input: "t,n\n12.96,12\n") == refused(
      1,
      `line 2: t "12.96" shares columns with a value that's spelled differently there`,
    )
  })
}

test "a lead is rounded too, and counted once for its block" with scenarios {
  with_tool(() => {
    command = "write '(I4,F5.1)' --lead '(A4,F6.2,I2)' --count n --round"
    header = "id,lat,n,year,t\n"
    expect run_command(
      command,
      input: "{header}BERN,46.9481,2,1901,8.25\nBERN,46.9481,2,1902,7.9\n",
    ) == rounded(2, "BERN 46.95 2\n1901  8.3\n1902  7.9\n")
    expect run_command(command, input: "{header}BERN,47,0.9999,1901,8\nGENF,46,-0.1,,\n")
      == rounded(2, "BERN 47.00 1\n1901  8.0\nGENF 46.00 0\n")
    expect run_command(command, input: "{header}BERN,46.948,2,1901,8\nBERN,46.949,2,1902,7\n")
      == refused(
        1,
        `line 3: lat "46.949" differs from "46.948" on line 2, whose block has only 1 of 2 records`,
      )
  })
}
