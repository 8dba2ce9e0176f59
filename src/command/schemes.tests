// The user's cutoffs and classes, the tie rule, and rounding that keeps the class.
import server/scenarios { CommandResult, run_command, write_file }
import ../helpers { cutoff_lines, input_header, output_header }
import ../main { run_rows, stopped, with_tool }

test "the cutoffs and the classes are the ones in the user's scheme" with scenarios {
  with_tool(() => {
    write_file(
      "own.txt",
      "cutoff sand: 1\ncutoff clay: 0.004\ncutoff silt: 0.063\n"
        + "class heavy: clay >= 30\nclass light: clay < 30\n",
    )

    // A was measured at the USDA's cutoffs too. C spans only the user's, and 0.063 mm is halfway
    // between two of its measurements. D is all gravel only by the user's.
    rows = "A,0.002,10\nA,0.004,24\nA,0.05,40\nA,0.063,60\nA,1,80\nA,2,100\n"
      + "B,0.005,10\nB,2,100\n"
      + "C,0.004,10\nC,0.021,20\nC,0.189,60\nC,1,100\n"
      + "D,0.002,0\nD,1,0\nD,2,100\n"
    expect run_command("-s own.txt", input: input_header + rows).stdout
      == output_header
        + "A,25.0,45.0,30.0,heavy,\n"
        + "B,,,,,no measurement at or below the 0.004 mm cutoff\n"
        + "C,60.0,30.0,10.0,light,\n"
        + "D,,,,,all gravel: nothing is finer than 1 mm\n"
  })
}

test "on an edge that two classes include, the first in the user's scheme wins" with scenarios {
  with_tool(() => {
    write_file("one.txt", cutoff_lines + "class coarse: sand >= 40\nclass fine: sand <= 40\n")
    write_file("other.txt", cutoff_lines + "class fine: sand <= 40\nclass coarse: sand >= 40\n")
    expect run_command("-s one.txt in.csv").stdout == output_header + "A,40.0,42.7,17.3,coarse,\n"
    expect run_command("-s other.txt in.csv").stdout == output_header + "A,40.0,42.7,17.3,fine,\n"
  })
}

test "a sample that's on an edge once its gravel is left out gets the first class" with scenarios {
  with_tool(() => {
    write_file(
      "own.txt",
      "cutoff sand: 1\ncutoff clay: 0.004\ncutoff silt: 0.063\n"
        + "class fine: sand <= 40  # first, so it has the edge\nclass coarse: sand >= 40\n",
    )

    rows = "edge,0.004,20\nedge,0.063,48\nedge,1,80\nedge,2,100\n"
      + "halfway,0.004,10\nhalfway,0.021,20\nhalfway,0.189,60\nhalfway,1,100\n"
    write_file("lab.csv", input_header + rows)
    expect run_command("-s own.txt lab.csv") == CommandResult {
      stdout: output_header + "edge,40.0,35.0,25.0,fine,\nhalfway,60.0,30.0,10.0,coarse,\n",
    }
  })
}

test "a table with a gap or an overlap stops the run, with a soil that shows it" with scenarios {
  with_tool(() => {
    write_file("gap.txt", cutoff_lines + "class heavy: clay > 40\nclass light: clay < 40\n")
    expect run_command("-s gap.txt in.csv")
      == stopped("gap.txt: no class covers sand 30, silt 30, clay 40")
    write_file("overlap.txt", cutoff_lines + "class heavy: clay >= 39\nclass light: clay <= 40\n")
    expect run_command("-s overlap.txt in.csv") == stopped(
      "overlap.txt: heavy (line 4) and light (line 5) overlap at sand 30.4, silt 30.5, clay 39.1"
    )
  })
}

test "rounding keeps the class, with more decimals beside a corner" with scenarios {
  with_tool(() => {
    rows = "edge,0.002,26.96\nedge,0.05,66.96\nedge,2,100\n"
      + "corner,0.002,26.96\ncorner,0.05,76.92\ncorner,2,100\n"
    expect run_rows(rows) == CommandResult {
      stdout: output_header + "edge,33.1,40.0,26.9,loam,\ncorner,23.08,49.96,26.96,loam,\n",
    }
  })
}

test "shares whose class no decimals can keep are shown as fractions" with scenarios {
  with_tool(() => {
    classes = "class even: sand <= silt <= clay <= sand\n"
      + "class uneven: sand > silt\nclass uneven: silt > clay\nclass uneven: clay > sand\n"
    write_file("even.txt", cutoff_lines + classes)
    input = "sample,<2um,2-50um,50-2000um\nthirds,33,33,33\nother,20,30,50\n"
    expect run_command("-s even.txt --wide", input: input) == CommandResult {
      stdout: output_header + "thirds,100/3,100/3,100/3,even,\nother,50.0,30.0,20.0,uneven,\n",
    }
  })
}
