// These tests run the real main on a simulated machine.
import server/scenarios { CommandResult, run_command, start_command, write_file }
import ./helpers {
  cutoff_lines, doubt, input_header, input_headings, output_header, row_in_a_cell, rows_read_as_one,
  second_headings, usda_text,
}

const loam = "A,0.002,17.25\nA,0.05,60\nA,2,100\n"

fn with_tool(scene: fn()) {
  scenarios.run(main, autostart: false, () => {
    write_file("usda.txt", usda_text())
    write_file("in.csv", input_header + loam)
    scene()
  })
}

fn run_rows(rows: Str) -> CommandResult { run_command("-s usda.txt", input: input_header + rows) }

fn run_wide(input: Str) -> CommandResult { run_command("-s usda.txt --wide", input: input) }

fn stopped(message: Str) -> CommandResult {
  CommandResult { exit_code: 2, stderr: "soil-texture: {message}\n" }
}

fn warning(message: Str) -> Text { "soil-texture: warning: {message}\n" }

fn ignored(columns: Str) -> Text { warning("ignored columns: {columns}") }

test "samples come from a file or from standard input" with scenarios {
  with_tool(() => {
    expected = CommandResult { stdout: output_header + "A,40.0,42.7,17.3,loam,\n" }
    expect run_command("--scheme usda.txt in.csv") == expected
    expect run_command("-s usda.txt -", input: input_header + loam) == expected
    expect run_rows(loam) == expected
    expect run_command("-s usda.txt -d 2 in.csv").stdout.ends_with("A,40.00,42.75,17.25,loam,\n")
  })
}

test "the cutoffs and the classes are the ones in the user's scheme" with scenarios {
  with_tool(() => {
    write_file(
      "own.txt",
      "cutoff sand: 1\ncutoff clay: 0.004\ncutoff silt: 0.063\n"
        + "class heavy: clay >= 30\nclass light: clay < 30\n",
    )

    // A was measured at the USDA's cutoffs too. C spans only the user's, and 0.063 mm is halfway
    // between two of its measurements. D is all gravel only by the user's.
    rows = "A,0.002,10\nA,0.004,24\nA,0.05,40\nA,0.063,60\nA,1,80\nA,2,100\n"
      + "B,0.005,10\nB,2,100\n"
      + "C,0.004,10\nC,0.021,20\nC,0.189,60\nC,1,100\n"
      + "D,0.002,0\nD,1,0\nD,2,100\n"
    expect run_command("-s own.txt", input: input_header + rows).stdout
      == output_header
        + "A,25.0,45.0,30.0,heavy,\n"
        + "B,,,,,no measurement at or below the 0.004 mm cutoff\n"
        + "C,60.0,30.0,10.0,light,\n"
        + "D,,,,,all gravel: nothing is finer than 1 mm\n"
  })
}

test "on an edge that two classes include, the first in the user's scheme wins" with scenarios {
  with_tool(() => {
    write_file("one.txt", cutoff_lines + "class coarse: sand >= 40\nclass fine: sand <= 40\n")
    write_file("other.txt", cutoff_lines + "class fine: sand <= 40\nclass coarse: sand >= 40\n")
    expect run_command("-s one.txt in.csv").stdout == output_header + "A,40.0,42.7,17.3,coarse,\n"
    expect run_command("-s other.txt in.csv").stdout == output_header + "A,40.0,42.7,17.3,fine,\n"
  })
}

test "a sample that's on an edge once its gravel is left out gets the first class" with scenarios {
  with_tool(() => {
    write_file(
      "own.txt",
      "cutoff sand: 1\ncutoff clay: 0.004\ncutoff silt: 0.063\n"
        + "class fine: sand <= 40  # first, so it has the edge\nclass coarse: sand >= 40\n",
    )

    rows = "edge,0.004,20\nedge,0.063,48\nedge,1,80\nedge,2,100\n"
      + "halfway,0.004,10\nhalfway,0.021,20\nhalfway,0.189,60\nhalfway,1,100\n"
    write_file("lab.csv", input_header + rows)
    expect run_command("-s own.txt lab.csv") == CommandResult {
      stdout: output_header + "edge,40.0,35.0,25.0,fine,\nhalfway,60.0,30.0,10.0,coarse,\n",
    }
  })
}

test "a table with a gap or an overlap stops the run, with a soil that shows it" with scenarios {
  with_tool(() => {
    write_file("gap.txt", cutoff_lines + "class heavy: clay > 40\nclass light: clay < 40\n")
    expect run_command("-s gap.txt in.csv")
      == stopped("gap.txt: no class covers sand 30, silt 30, clay 40")
    write_file("overlap.txt", cutoff_lines + "class heavy: clay >= 39\nclass light: clay <= 40\n")
    expect run_command("-s overlap.txt in.csv") == stopped(
      "overlap.txt: heavy (line 4) and light (line 5) overlap at sand 30.4, silt 30.5, clay 39.1"
    )
  })
}

test "rounding keeps the class, with more decimals beside a corner" with scenarios {
  with_tool(() => {
    rows = "edge,0.002,26.96\nedge,0.05,66.96\nedge,2,100\n"
      + "corner,0.002,26.96\ncorner,0.05,76.92\ncorner,2,100\n"
    expect run_rows(rows) == CommandResult {
      stdout: output_header + "edge,33.1,40.0,26.9,loam,\ncorner,23.08,49.96,26.96,loam,\n",
    }
  })
}

test "shares whose class no decimals can keep are shown as fractions" with scenarios {
  with_tool(() => {
    classes = "class even: sand <= silt <= clay <= sand\n"
      + "class uneven: sand > silt\nclass uneven: silt > clay\nclass uneven: clay > sand\n"
    write_file("even.txt", cutoff_lines + classes)
    input = "sample,<2um,2-50um,50-2000um\nthirds,33,33,33\nother,20,30,50\n"
    expect run_command("-s even.txt --wide", input: input) == CommandResult {
      stdout: output_header + "thirds,100/3,100/3,100/3,even,\nother,50.0,30.0,20.0,uneven,\n",
    }
  })
}

test "each refusal has its reason, and the other samples are still classified" with scenarios {
  with_tool(() => {
    rows = "B,0.002,9\nB,0.05,8\nB,2,99\nC,0.002,9\nC,1,99\nD,0.002,0\nD,2,0\n"
      + "E,0.002,9\nE,0.05,n/a\nE,2,100\n"
    expect run_rows(rows + loam) == CommandResult {
      exit_code: 1,
      stdout: output_header
        + "B,,,,,9% finer than 0.002 mm contradicts 8% finer than 0.05 mm\n"
        + "C,,,,,no measurement at or above the 2 mm cutoff\n"
        + "D,,,,,all gravel: nothing is finer than 2 mm\n"
        + "E,,,,,line 10: percent_finer 'n/a' isn't a number\n"
        + "A,40.0,42.7,17.3,loam,\n",
      stderr: "soil-texture: refused 4 of 5 samples\n",
    }
  })
}

test "numbers are read in any spelling, and a bad row refuses only its sample" with scenarios {
  with_tool(() => {
    input = """
      Percent_Finer,Sample,diameter_mm
      1e2,A,2.0
      101,over,2
      60 %,A,.050
      5,zero,0
      ,blank,2
      27,A,2e-3
      60,A,5e-2
      30,twice,0.05
      31,twice,0.050
      """
    expect run_command("-s usda.txt", input: input) == CommandResult {
      exit_code: 1,
      stdout: output_header
        + "A,40.0,33.0,27.0,clay loam,\n"
        + "over,,,,,line 3: 101% isn't from 0 to 100\n"
        + "zero,,,,,line 5: a diameter of 0 mm isn't above 0\n"
        + "blank,,,,,line 6: percent_finer is blank\n"
        + "twice,,,,,30% finer than 0.05 mm contradicts 31% finer than 0.05 mm\n",
      stderr: "soil-texture: refused 4 of 5 samples\n",
    }
  })
}

test "a curve that has reached 100% or 0% spans the cutoffs beyond it" with scenarios {
  with_tool(() => {
    rows = "stopped,0.002,15\nstopped,0.05,70\nstopped,0.425,100\n"
      + "fine,0.001,40\nfine,0.004,60\nfine,0.02,100\n"
      + "pure,0.001,100\n"
      + "dune,0.063,0\ndune,0.25,40\ndune,1,100\n"
      + "washed,0.025,0\nwashed,0.1,32\nwashed,2,80\n"
    expect run_rows(rows) == CommandResult {
      stdout: output_header
        + "stopped,30.0,55.0,15.0,silt loam,\n"
        + "fine,0.0,50.0,50.0,silty clay,\n"
        + "pure,0.0,0.0,100.0,clay,\n"
        + "dune,100.0,0.0,0.0,sand,\n"
        + "washed,80.0,20.0,0.0,loamy sand,\n",
    }
  })
}

test "a curve that stops short, falls from 100% or is all gravel is refused" with scenarios {
  with_tool(() => {
    rows = "nearly,0.002,15\nnearly,0.05,70\nnearly,1,99.9\n"
      + "trace,0.005,0.1\ntrace,0.05,10\ntrace,2,100\n"
      + "stones,4.75,0\nstones,19,100\n"
      + "falls,0.002,15\nfalls,0.425,100\nfalls,1,98\n"
    expect run_rows(rows) == CommandResult {
      exit_code: 1,
      stdout: output_header
        + "nearly,,,,,no measurement at or above the 2 mm cutoff\n"
        + "trace,,,,,no measurement at or below the 0.002 mm cutoff\n"
        + "stones,,,,,all gravel: nothing is finer than 2 mm\n"
        + "falls,,,,,100% finer than 0.425 mm contradicts 98% finer than 1 mm\n",
      stderr: "soil-texture: refused 4 of 4 samples\n",
    }
  })
}

test "a single refusal sets the exit code, and its reason can't control a terminal" with scenarios {
  with_tool(() => {
    expect run_rows("A,2,\u{1b}\n") == CommandResult {
      exit_code: 1,
      stdout: output_header + "A,,,,,line 2: percent_finer '\u{fffd}' isn't a number\n",
      stderr: "soil-texture: refused 1 of 1 sample\n",
    }
  })
}

test "both counts in the summary are written the same way" with scenarios {
  with_tool(() => {
    rows = List.filled_by(1000, at => "s{at},2,100\n").join("")
    expect run_rows(rows).stderr == "soil-texture: refused 1,000 of 1,000 samples\n"
  })
}

test "a file that can't be used stops the run before any output" with scenarios {
  with_tool(() => {
    expect run_command("-s usda.txt x") == stopped("x: no such file or folder")
    expect run_command("-s x in.csv") == stopped("x: no such file or folder")
    expect run_rows(loam + ",2,100") == stopped("standard input: line 5: the sample has no name")
    write_file("empty", "")
    expect run_command("-s empty in.csv") == stopped("empty: the clay cutoff is missing")
    write_file("latin", [u8(0xe9)])
    expect run_command("-s usda.txt latin") == stopped("latin: the text isn't UTF-8")
    expect run_command("in.csv").exit_code == 2
    expect run_command("--help").stdout.contains("usage")
  })
}

test "ditto marks that hide a row stop the run" with scenarios {
  with_tool(() => {
    in_notes = "{input_headings},notes\nB,0.002,15,hydrometer\n"
      + "B,0.02,40,\"\nB,0.05,70,\"\nB,0.25,72,sieve\nB,2,100,sieve\n"
    expect run_command("-s usda.txt", input: in_notes)
      == stopped("standard input: line 3: {row_in_a_cell}")
    in_site = "sample,site,diameter_mm,percent_finer\nB,north,0.002,15\nB,north,0.01,30\n"
      + "B,\",0.02,40\nB,\",0.05,70\nB,north,2,100\n"
    expect run_command("-s usda.txt", input: in_site)
      == stopped("standard input: line 4: {row_in_a_cell}")
  })
}

test "ditto marks in three columns stop the run too" with scenarios {
  with_tool(() => {
    input = """
      sample,site,date,by,diameter_mm,percent_finer
      B,north,1 May,JS,0.002,15
      B,",",",0.05,70
      B,",",",0.25,72
      B,north,2 May,JS,2,100
      """
    expect run_command("-s usda.txt", input: input)
      == stopped("standard input: line 3: {rows_read_as_one}")
    other = """
      sample,site,by,date,diameter_mm,percent_finer
      B,x,y,z,0.002,15
      B,",",",0.02,40
      B,",",",0.05,70
      B,x,y,z,2,100
      """
    expect run_command("-s usda.txt", input: other)
      == stopped("standard input: line 3: {rows_read_as_one}")
  })
}

test "a note may have two lines, many commas or a doubled quote" with scenarios {
  with_tool(() => {
    input = "{input_headings},notes\nB,0.002,15,\"wet, dark,\nsticky\"\n"
      + "B,0.05,70,\"a, b, c, d\"\nB,2,100,\nB,9.5,100,\"3/8\"\"\"\n"
    expect run_command("-s usda.txt", input: input)
      == CommandResult { stdout: output_header + "B,30.0,55.0,15.0,silt loam,\n" }
  })
}

test "names that differ only in case stay apart, with a warning" with scenarios {
  with_tool(() => {
    rows =
      "P1 Ab,0.002,17\nP1 Ab,0.05,60\nP1 Ab,2,100\nP1 AB,0.002,27\nP1 AB,0.05,60\nP1 AB,2,100\n"
    expect run_rows(rows) == CommandResult {
      stdout: output_header + "P1 Ab,40.0,43.0,17.0,loam,\nP1 AB,40.0,33.0,27.0,clay loam,\n",
      stderr: warning("samples P1 Ab and P1 AB differ only in case"),
    }
  })
}

test "a refused name is warned of too, on one whole line, unless the run stops" with scenarios {
  with_tool(() => {
    tail = "1".repeat(2000)
    rows = "\"B\n\u{1b}{tail}\",2,100\n\"b\n\u{1b}{tail}\",2,n/a\n"
    expect run_rows(rows).stderr
      == warning("samples B\\x0a\\x1b{tail} and b\\x0a\\x1b{tail} differ only in case")
        + "soil-texture: refused 2 of 2 samples\n"
    expect run_rows(rows + ",2,100") == stopped("standard input: line 6: the sample has no name")
  })
}

test "a name can't control a terminal or run in a spreadsheet" with scenarios {
  with_tool(() => {
    expect run_rows(loam.replace("A", "=1\u{1b}")).stdout
      == output_header + "\"'=1\u{fffd}\"," + `"40.0","42.7","17.3","loam",""` + "\n"
  })
}

test "a reader that goes away ends the tool with 141" with scenarios {
  with_tool(() => {
    process = start_command("-s usda.txt in.csv")
    process.close_output()
    expect process.wait_for_exit(1m) == 141
  })
}

test "a wide sheet of percent finer gives a row for each of its rows" with scenarios {
  with_tool(() => {
    input = """
      <2 MM,Sample,CaCO3,<50um,<0.004mm,<1μm,<0.002 mm,<425 um
      100,A,3,60,,,17,
      ,B,1,60,30,24,,100
      100,C,0,30,,,35%,
      100,D,0,40,,,,90
      ,E,2,,,,,
      """
    expect run_wide(input) == CommandResult {
      exit_code: 1,
      stdout: output_header
        + "A,40.0,43.0,17.0,loam,\n"
        + "B,40.0,33.0,27.0,clay loam,\n"
        + "C,,,,,35% finer than 0.002 mm contradicts 30% finer than 0.05 mm\n"
        + "D,,,,,no measurement at or below the 0.002 mm cutoff\n"
        + "E,,,,,no measurement at or below the 0.002 mm cutoff\n",
      stderr: ignored("'CaCO3'") + "soil-texture: refused 3 of 5 samples\n",
    }
  })
}

test "a bad cell refuses its row, whose name is still warned of" with scenarios {
  with_tool(() => {
    input = "sample,<2mm,<50um,<2um\npit,100,60,17\nPit,101,n/a,17\nsign,100,%,17\n"
    expect run_wide(input) == CommandResult {
      exit_code: 1,
      stdout: output_header
        + "pit,40.0,43.0,17.0,loam,\n"
        + "Pit,,,,,line 3: <2mm '101' isn't from 0 to 100\n"
        + "sign,,,,,line 4: <50um is blank\n",
      stderr: warning("samples pit and Pit differ only in case")
        + "soil-texture: refused 2 of 3 samples\n",
    }
  })
}

test "an ignored column gets a warning, but only in a wide sheet" with scenarios {
  with_tool(() => {
    input = "sample,depth,<2um,<50um,No. 200,<2mm\nnorth field,0-20,17,60,66,100\n"
    stdout = output_header + "north field,40.0,43.0,17.0,loam,\n"
    expect run_wide(input) == CommandResult { stdout, stderr: ignored("'depth', 'No. 200'") }
    expect run_wide(input.replace("No. 200", "\"No.\n\u{1b}200\""))
      == CommandResult { stdout, stderr: ignored("'depth', 'No.\\x0a\\x1b200'") }
    expect run_wide(input + ",,1,2,3,4")
      == stopped("standard input: line 3: the sample has no name")
    expect run_command("-s usda.txt", input: "{input_headings},No. 200\n")
      == CommandResult { stdout: output_header }
  })
}

test "a column of measurements with no size in its heading is named as ignored" with scenarios {
  with_tool(() => {
    expect run_wide("sample,<2um,,<2mm\nA,15,70,100\n") == CommandResult {
      stdout: output_header + "A,45.4,39.6,15.0,loam,\n",
      stderr: ignored("column 3"),
    }

    input = "sample,depth,<2um,,<50um,passing ¼ mm,<2mm\nA,0-20,15,40,70,95,100\n"
    expect run_wide(input) == CommandResult {
      stdout: output_header + "A,30.0,55.0,15.0,silt loam,\n",
      stderr: ignored("'depth', column 4, 'passing ¼ mm'"),
    }
  })
}

test "percent finer that totals about 100% keeps its result, with a warning" with scenarios {
  with_tool(() => {
    input = "sample,Clay (<2um),Silt (<50um),Sand (<2mm)\nB,30,32,38\n"
    stdout = output_header + "B,15.8,5.3,78.9,clay,\n"
    expect run_wide(input) == CommandResult { stdout, stderr: warning(doubt(2)) }
    expect run_wide(input + "C,40,30,29\n") == CommandResult {
      exit_code: 1,
      stdout: stdout + "C,,,,,40% finer than 0.002 mm contradicts 30% finer than 0.05 mm\n",
      stderr: warning(doubt(2)) + warning(doubt(3)) + "soil-texture: refused 1 of 2 samples\n",
    }
  })
}

test "a second row of headings stops the run, even if it matches the first" with scenarios {
  with_tool(() => {
    input = "sample,<2um,2-50um,50-2000um\nA,10,20,70\nsample,50-2000um,2-50um,<2um\nB,70,20,10\n"
    expect run_wide(input) == stopped("standard input: line 3: {second_headings}")
    expect run_rows(loam + "Sample,Diameter_mm,Percent_finer\n" + loam.replace("A", "B"))
      == stopped("standard input: line 5: {second_headings}")
  })
}

test "a name, an ignored cell or a trace amount isn't taken for a heading" with scenarios {
  with_tool(() => {
    input = """
      sample,sieved to,<2um,<50um,<2mm
      Sample,<2mm,17,60,100
      trace,<2mm,<0.1,10,100
      C,<2mm,40,30,29
      """
    expect run_wide(input) == CommandResult {
      exit_code: 1,
      stdout: output_header
        + "Sample,40.0,43.0,17.0,loam,\n"
        + "trace,,,,,line 3: <2um '<0.1' isn't a number\n"
        + "C,,,,,40% finer than 0.002 mm contradicts 30% finer than 0.05 mm\n",
      stderr: ignored("'sieved to'") + warning(doubt(4)) + "soil-texture: refused 2 of 3 samples\n",
    }
  })
}

test "a heading that only resembles a size stops the run, and is quoted" with scenarios {
  with_tool(() => {
    expect run_wide("sample,<2um,passing 0.075mm,<2mm\nA,20,60,100\n") == stopped(
      "standard input: the heading 'passing 0.075mm' "
        + "isn't a size above 0 in a form such as <2 um, 2-63 um or >2 mm"
    )
  })
}

test "a point that could end a label or begin a size stops the run, until it's clear"
    with scenarios {
  with_tool(() => {
    input = "sample,Fr.<0.002 mm,Fr.0.02-0.002 mm,Fr.2-0.02 mm\nA,15,20,65\n"
    expect run_wide(input) == stopped(
      "standard input: the heading 'Fr.2-0.02 mm' could be two ranges: "
        + "put a space after a label's point, or a 0 before a size's"
    )
    expect run_wide(input.replace("Fr.2", "Fr. 2"))
      == CommandResult { stdout: output_header + "A,52.1,32.9,15.0,sandy loam,\n" }
    expect run_wide(input.replace("Fr.2", "Fr0.2"))
      == CommandResult { stdout: output_header + "A,39.1,45.9,15.0,loam,\n" }
    clear = "sample,Fr.<0.002 mm,Fr.0.02-0.002 mm,coarse silt .02-.05 mm,(.05-.2 mm),Fr. 2-0.2 mm\n"
    expect run_wide(clear + "A,15,20,10,25,30\n")
      == CommandResult { stdout: output_header + "A,55.0,30.0,15.0,sandy loam,\n" }
  })
}

test "a wide sheet of fractions is added up, with or without its gravel" with scenarios {
  with_tool(() => {
    input = """
      sample,depth,Clay (<2 µm),Silt (2-63 µm),Sand (63-2000 µm),Gravel (>2 mm)
      pit 1,0-20,18,42,40,12
      pit 1,20-45,18,42,25,5.5
      pit 1,45-80,30,,20,0
      pit 2,0-20,9,27,24,40
      pit 3,0-20,0,0,0,100
      """
    expect run_wide(input) == CommandResult {
      exit_code: 1,
      stdout: output_header
        + "pit 1,42.8,39.2,18.0,loam,\n"
        + "pit 1,,,,,line 3: the fractions total 90.5%\n"
        + "pit 1,,,,,line 4: no value for Silt (2-63 µm)\n"
        + "pit 2,43.0,42.0,15.0,loam,\n"
        + "pit 3,,,,,all gravel: nothing is finer than 2 mm\n",
      stderr: ignored("'depth'") + "soil-texture: refused 3 of 5 samples\n",
    }
  })
}

test "fractions that total from 99 to 101 are scaled exactly" with scenarios {
  with_tool(() => {
    input = """
      sample,sand 2–0.05 mm,silt 50 - 2 um,clay 0-2um
      low,39.6,32.67,26.73
      high,40.4,33.33,27.27
      thirds,33.3,33.3,33.3
      under,40,33.5,27
      short,40,32,26.9
      over,40,34.1,27
      """
    expect run_wide(input) == CommandResult {
      exit_code: 1,
      stdout: output_header
        + "low,40.0,33.0,27.0,clay loam,\n"
        + "high,40.0,33.0,27.0,clay loam,\n"
        + "thirds,33.3,33.3,33.4,clay loam,\n"
        + "under,39.8,33.3,26.9,loam,\n"
        + "short,,,,,line 6: the fractions total 98.9%\n"
        + "over,,,,,line 7: the fractions total 101.1%\n",
      stderr: "soil-texture: refused 2 of 6 samples\n",
    }
  })
}

test "fractions end at 100% only if nothing is larger" with scenarios {
  with_tool(() => {
    input = """
      sample,<2um,2-20um,20-200um,200-1000um,>1mm
      all passed,12,20,48,19.6,0
      some left,12,20,48,19.6,0.4
      100 and more,12,20,48,20,0.4
      """
    expect run_command("-s usda.txt --wide --decimals 2", input: input) == CommandResult {
      exit_code: 1,
      stdout: output_header
        + "all passed,48.69,39.26,12.05,loam,\n"
        + "some left,,,,,no measurement at or above the 2 mm cutoff\n"
        + "100 and more,,,,,no measurement at or above the 2 mm cutoff\n",
      stderr: "soil-texture: refused 2 of 3 samples\n",
    }
  })
}

test "a gap between fractions stops the run" with scenarios {
  with_tool(() => {
    expect run_wide("sample,<2um,2-50um,63-2000um\nA,20,40,40\n")
      == stopped("standard input: the fractions '2-50um' and '63-2000um' leave a gap")
  })
}

test "ditto marks stop the run in a wide sheet too" with scenarios {
  with_tool(() => {
    input = "sample,site,by,date,<2um\nA,x,y,z,15\nB,\",\",\",40\nC,\",\",\",70\n"
    expect run_wide(input) == stopped("standard input: line 3: {rows_read_as_one}")
  })
}

const split_header = "sample,coarser_sand,finer_sand,silt,clay,class,refusal\n"

fn run_split(options: Str, rows: Str) -> CommandResult {
  run_command("--scheme usda.txt --split-sand {options}", input: input_header + rows)
}

test "the sand is split into two shares of the soil without its gravel" with scenarios {
  with_tool(() => {
    rows = "north field,0.002,17\nnorth field,0.05,60\nnorth field,0.1,72\nnorth field,2,100\n"
      + "stony,0.002,8\nstony,0.05,32\nstony,0.1,44\nstony,2,80\nstony,20,100\n"
    for size in ["0.1", ".100", "+1E-1", "0.1\u{a0}"] {
      expect run_split(size, rows) == CommandResult {
        stdout: split_header
          + "north field,28.0,12.0,43.0,17.0,loam,\n"
          + "stony,45.0,15.0,30.0,10.0,sandy loam,\n",
      }
    }
  })
}

test "the sand can be split at a sieve that the lab didn't use" with scenarios {
  with_tool(() => {
    rows = "halfway,0.002,10\nhalfway,0.05,40\nhalfway,0.2,70\nhalfway,2,100\n"
      + "few sieves,0.002,12\nfew sieves,0.05,45\nfew sieves,0.25,80\nfew sieves,2,100\n"
      + "all passed,0.002,30\nall passed,0.05,94\nall passed,0.075,100\n"
    expect run_split("1e-1 --decimals 2", rows) == CommandResult {
      stdout: split_header
        + "halfway,45.00,15.00,30.00,10.00,sandy loam,\n"
        + "few sieves,39.93,15.07,33.00,12.00,sandy loam,\n"
        + "all passed,0.00,6.00,64.00,30.00,silty clay loam,\n",
    }
  })
}

test "a tie within one pair of sieves rounds the finer sand up" with scenarios {
  with_tool(() => {
    expect run_split("0.06", "A,0.002,10\nA,0.0072,20\nA,0.72,100\n")
      == CommandResult { stdout: split_header + "A,43.1,3.2,43.7,10.0,loam,\n" }
    write_file("own.txt", usda_text().replace("0.002", "0.004").replace("0.05", "0.0625"))
    input = input_header + "A,0.004,10\nA,0.045,12\nA,0.18,100\n"
    expect run_command("-s own.txt --split-sand 0.075", input: input)
      == CommandResult { stdout: split_header + "A,55.5,11.6,22.9,10.0,sandy loam,\n" }
  })
}

test "with the sand split, a refused sample has four empty shares" with scenarios {
  with_tool(() => {
    rows = "mixed up,0.002,35\nmixed up,0.05,30\nmixed up,2,100\n"
      + "dune,0.25,0\ndune,0.5,60\ndune,2,100\n"
      + "short,0.002,10\nshort,0.05,40\nshort,0.25,80\n"
    expect run_split("0.25", rows) == CommandResult {
      exit_code: 1,
      stdout: split_header
        + "mixed up,,,,,,35% finer than 0.002 mm contradicts 30% finer than 0.05 mm\n"
        + "dune,100.0,0.0,0.0,0.0,sand,\n"
        + "short,,,,,,no measurement at or above the 2 mm cutoff\n",
      stderr: "soil-texture: refused 2 of 3 samples\n",
    }
  })
}

test "the sand of a wide sheet can be split" with scenarios {
  with_tool(() => {
    input = """
      sample,Clay (<2 µm),Silt (2-50 µm),Fine sand (50-250 µm),Coarse sand (250-2000 µm),Gravel (>2 mm)
      pit 1,18,42,25,15,12
      pit 1,9,27,6,18,40
      """
    expect run_command("--scheme usda.txt --wide --split-sand 0.25 --decimals 0", input: input)
      == CommandResult {
        stdout: split_header + "pit 1,15,25,42,18,loam,\npit 1,30,10,45,15,loam,\n",
      }
  })
}

test "a size that's unreadable or outside the sand stops the run, with no warnings" with scenarios {
  with_tool(() => {
    rows = loam + loam.replace("A", "a")
    outside = "has to be above the 0.05 mm silt cutoff and below the 2 mm sand cutoff"
    for size in ["0.05", "2", "5e-2", "0.002", "100", "0", "-0.1"] {
      expect run_split(size, rows) == stopped("--split-sand '{size}' {outside}")
    }

    for size in ["0.1mm", "0,1", "nan", "0.1%"] {
      expect run_split(size, rows) == stopped("--split-sand '{size}' isn't a number")
    }

    long = "0." + "1".repeat(31)
    expect run_split(long, "") == stopped("--split-sand '{long}' has more than 30 decimal places")
  })
}

test "the size has to be within the sand of the user's own scheme" with scenarios {
  with_tool(() => {
    write_file(
      "own.txt",
      "cutoff clay: 0.002\ncutoff silt: 0.02\ncutoff sand: 1\nclass soil: sand >= 0\n",
    )

    input = input_header + "A,0.002,10\nA,0.02,20\nA,0.05,50\nA,1,80\nA,2,100\n"
    expect run_command("-s own.txt --split-sand 0.05", input: input)
      == CommandResult { stdout: split_header + "A,37.5,37.5,12.5,12.5,soil,\n" }
    expect run_command("-s own.txt --split-sand 1.5", input: input).exit_code == 2
  })
}
