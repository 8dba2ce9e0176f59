// Which samples are refused, and with what reason.
import server/scenarios { CommandResult, run_command }
import ../helpers { output_header }
import ../main { loam, run_rows, run_wide, stopped, warning, with_tool }

test "each refusal has its reason, and the other samples are still classified" with scenarios {
  with_tool(() => {
    rows = "B,0.002,9\nB,0.05,8\nB,2,99\nC,0.002,9\nC,1,99\nD,0.002,0\nD,2,0\n"
      + "E,0.002,9\nE,0.05,n/a\nE,2,100\n"
    expect run_rows(rows + loam) == CommandResult {
      exit_code: 1,
      stdout: output_header
        + "B,,,,,9% finer than 0.002 mm contradicts 8% finer than 0.05 mm\n"
        + "C,,,,,no measurement at or above the 2 mm cutoff\n"
        + "D,,,,,all gravel: nothing is finer than 2 mm\n"
        + "E,,,,,line 10: percent_finer 'n/a' isn't a number\n"
        + "A,40.0,42.7,17.3,loam,\n",
      stderr: "soil-texture: refused 4 of 5 samples\n",
    }
  })
}

test "numbers are read in any spelling, and a bad row refuses only its sample" with scenarios {
  with_tool(() => {
    input = """
      Percent_Finer,Sample,diameter_mm
      1e2,A,2.0
      101,over,2
      60 %,A,.050
      5,zero,0
      ,blank,2
      27,A,2e-3
      60,A,5e-2
      30,twice,0.05
      31,twice,0.050
      """
    expect run_command("-s usda.txt", input: input) == CommandResult {
      exit_code: 1,
      stdout: output_header
        + "A,40.0,33.0,27.0,clay loam,\n"
        + "over,,,,,line 3: 101% isn't from 0 to 100\n"
        + "zero,,,,,line 5: a diameter of 0 mm isn't above 0\n"
        + "blank,,,,,line 6: percent_finer is blank\n"
        + "twice,,,,,30% finer than 0.05 mm contradicts 31% finer than 0.05 mm\n",
      stderr: "soil-texture: refused 4 of 5 samples\n",
    }
  })
}

test "a bad cell refuses its row, whose name is still warned of" with scenarios {
  with_tool(() => {
    input = "sample,<2mm,<50um,<2um\npit,100,60,17\nPit,101,n/a,17\nsign,100,%,17\n"
    expect run_wide(input) == CommandResult {
      exit_code: 1,
      stdout: output_header
        + "pit,40.0,43.0,17.0,loam,\n"
        + "Pit,,,,,line 3: <2mm '101' isn't from 0 to 100\n"
        + "sign,,,,,line 4: <50um is blank\n",
      stderr: warning("samples pit and Pit differ only in case")
        + "soil-texture: refused 2 of 3 samples\n",
    }
  })
}

test "a curve that has reached 100% or 0% spans the cutoffs beyond it" with scenarios {
  with_tool(() => {
    rows = "stopped,0.002,15\nstopped,0.05,70\nstopped,0.425,100\n"
      + "fine,0.001,40\nfine,0.004,60\nfine,0.02,100\n"
      + "pure,0.001,100\n"
      + "dune,0.063,0\ndune,0.25,40\ndune,1,100\n"
      + "washed,0.025,0\nwashed,0.1,32\nwashed,2,80\n"
    expect run_rows(rows) == CommandResult {
      stdout: output_header
        + "stopped,30.0,55.0,15.0,silt loam,\n"
        + "fine,0.0,50.0,50.0,silty clay,\n"
        + "pure,0.0,0.0,100.0,clay,\n"
        + "dune,100.0,0.0,0.0,sand,\n"
        + "washed,80.0,20.0,0.0,loamy sand,\n",
    }
  })
}

test "a curve that stops short, falls from 100% or is all gravel is refused" with scenarios {
  with_tool(() => {
    rows = "nearly,0.002,15\nnearly,0.05,70\nnearly,1,99.9\n"
      + "trace,0.005,0.1\ntrace,0.05,10\ntrace,2,100\n"
      + "stones,4.75,0\nstones,19,100\n"
      + "falls,0.002,15\nfalls,0.425,100\nfalls,1,98\n"
    expect run_rows(rows) == CommandResult {
      exit_code: 1,
      stdout: output_header
        + "nearly,,,,,no measurement at or above the 2 mm cutoff\n"
        + "trace,,,,,no measurement at or below the 0.002 mm cutoff\n"
        + "stones,,,,,all gravel: nothing is finer than 2 mm\n"
        + "falls,,,,,100% finer than 0.425 mm contradicts 98% finer than 1 mm\n",
      stderr: "soil-texture: refused 4 of 4 samples\n",
    }
  })
}
