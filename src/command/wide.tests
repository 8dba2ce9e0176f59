// --wide: percent finer, then fractions, then the headings.
import server/scenarios { CommandResult, run_command }
import ../helpers { doubt, input_headings, output_header }
import ../main { run_wide, stopped, warning, with_tool }

fn ignored(columns: Str) -> Text { warning("ignored columns: {columns}") }

test "a wide sheet of percent finer gives a row for each of its rows" with scenarios {
  with_tool(() => {
    input = """
      <2 MM,Sample,CaCO3,<50um,<0.004mm,<1μm,<0.002 mm,<425 um
      100,A,3,60,,,17,
      ,B,1,60,30,24,,100
      100,C,0,30,,,35%,
      100,D,0,40,,,,90
      ,E,2,,,,,
      """
    expect run_wide(input) == CommandResult {
      exit_code: 1,
      stdout: output_header
        + "A,40.0,43.0,17.0,loam,\n"
        + "B,40.0,33.0,27.0,clay loam,\n"
        + "C,,,,,35% finer than 0.002 mm contradicts 30% finer than 0.05 mm\n"
        + "D,,,,,no measurement at or below the 0.002 mm cutoff\n"
        + "E,,,,,no measurement at or below the 0.002 mm cutoff\n",
      stderr: ignored("'CaCO3'") + "soil-texture: refused 3 of 5 samples\n",
    }
  })
}

test "percent finer that totals about 100% keeps its result, with a warning" with scenarios {
  with_tool(() => {
    input = "sample,Clay (<2um),Silt (<50um),Sand (<2mm)\nB,30,32,38\n"
    stdout = output_header + "B,15.8,5.3,78.9,clay,\n"
    expect run_wide(input) == CommandResult { stdout, stderr: warning(doubt(2)) }
    expect run_wide(input + "C,40,30,29\n") == CommandResult {
      exit_code: 1,
      stdout: stdout + "C,,,,,40% finer than 0.002 mm contradicts 30% finer than 0.05 mm\n",
      stderr: warning(doubt(2)) + warning(doubt(3)) + "soil-texture: refused 1 of 2 samples\n",
    }
  })
}

test "a wide sheet of fractions is added up, with or without its gravel" with scenarios {
  with_tool(() => {
    input = """
      sample,depth,Clay (<2 µm),Silt (2-63 µm),Sand (63-2000 µm),Gravel (>2 mm)
      pit 1,0-20,18,42,40,12
      pit 1,20-45,18,42,25,5.5
      pit 1,45-80,30,,20,0
      pit 2,0-20,9,27,24,40
      pit 3,0-20,0,0,0,100
      """
    expect run_wide(input) == CommandResult {
      exit_code: 1,
      stdout: output_header
        + "pit 1,42.8,39.2,18.0,loam,\n"
        + "pit 1,,,,,line 3: the fractions total 90.5%\n"
        + "pit 1,,,,,line 4: no value for Silt (2-63 µm)\n"
        + "pit 2,43.0,42.0,15.0,loam,\n"
        + "pit 3,,,,,all gravel: nothing is finer than 2 mm\n",
      stderr: ignored("'depth'") + "soil-texture: refused 3 of 5 samples\n",
    }
  })
}

test "fractions that total from 99 to 101 are scaled exactly" with scenarios {
  with_tool(() => {
    input = """
      sample,sand 2–0.05 mm,silt 50 - 2 um,clay 0-2um
      low,39.6,32.67,26.73
      high,40.4,33.33,27.27
      thirds,33.3,33.3,33.3
      under,40,33.5,27
      short,40,32,26.9
      over,40,34.1,27
      """
    expect run_wide(input) == CommandResult {
      exit_code: 1,
      stdout: output_header
        + "low,40.0,33.0,27.0,clay loam,\n"
        + "high,40.0,33.0,27.0,clay loam,\n"
        + "thirds,33.3,33.3,33.4,clay loam,\n"
        + "under,39.8,33.3,26.9,loam,\n"
        + "short,,,,,line 6: the fractions total 98.9%\n"
        + "over,,,,,line 7: the fractions total 101.1%\n",
      stderr: "soil-texture: refused 2 of 6 samples\n",
    }
  })
}

test "fractions end at 100% only if nothing is larger" with scenarios {
  with_tool(() => {
    input = """
      sample,<2um,2-20um,20-200um,200-1000um,>1mm
      all passed,12,20,48,19.6,0
      some left,12,20,48,19.6,0.4
      100 and more,12,20,48,20,0.4
      """
    expect run_command("-s usda.txt --wide --decimals 2", input: input) == CommandResult {
      exit_code: 1,
      stdout: output_header
        + "all passed,48.69,39.26,12.05,loam,\n"
        + "some left,,,,,no measurement at or above the 2 mm cutoff\n"
        + "100 and more,,,,,no measurement at or above the 2 mm cutoff\n",
      stderr: "soil-texture: refused 2 of 3 samples\n",
    }
  })
}

test "a gap between fractions stops the run" with scenarios {
  with_tool(() => {
    expect run_wide("sample,<2um,2-50um,63-2000um\nA,20,40,40\n")
      == stopped("standard input: the fractions '2-50um' and '63-2000um' leave a gap")
  })
}

test "an ignored column gets a warning, but only in a wide sheet" with scenarios {
  with_tool(() => {
    input = "sample,depth,<2um,<50um,No. 200,<2mm\nnorth field,0-20,17,60,66,100\n"
    stdout = output_header + "north field,40.0,43.0,17.0,loam,\n"
    expect run_wide(input) == CommandResult { stdout, stderr: ignored("'depth', 'No. 200'") }
    expect run_wide(input.replace("No. 200", "\"No.\n\u{1b}200\""))
      == CommandResult { stdout, stderr: ignored("'depth', 'No.\\x0a\\x1b200'") }
    expect run_wide(input + ",,1,2,3,4")
      == stopped("standard input: line 3: the sample has no name")
    expect run_command("-s usda.txt", input: "{input_headings},No. 200\n")
      == CommandResult { stdout: output_header }
  })
}

test "a column of measurements with no size in its heading is named as ignored" with scenarios {
  with_tool(() => {
    expect run_wide("sample,<2um,,<2mm\nA,15,70,100\n") == CommandResult {
      stdout: output_header + "A,45.4,39.6,15.0,loam,\n",
      stderr: ignored("column 3"),
    }

    input = "sample,depth,<2um,,<50um,passing ¼ mm,<2mm\nA,0-20,15,40,70,95,100\n"
    expect run_wide(input) == CommandResult {
      stdout: output_header + "A,30.0,55.0,15.0,silt loam,\n",
      stderr: ignored("'depth', column 4, 'passing ¼ mm'"),
    }
  })
}

test "a heading that only resembles a size stops the run, and is quoted" with scenarios {
  with_tool(() => {
    expect run_wide("sample,<2um,passing 0.075mm,<2mm\nA,20,60,100\n") == stopped(
      "standard input: the heading 'passing 0.075mm' "
        + "isn't a size above 0 in a form such as <2 um, 2-63 um or >2 mm"
    )
  })
}

test "a point that could end a label or begin a size stops the run, until it's clear"
    with scenarios {
  with_tool(() => {
    input = "sample,Fr.<0.002 mm,Fr.0.02-0.002 mm,Fr.2-0.02 mm\nA,15,20,65\n"
    expect run_wide(input) == stopped(
      "standard input: the heading 'Fr.2-0.02 mm' could be two ranges: "
        + "put a space after a label's point, or a 0 before a size's"
    )
    expect run_wide(input.replace("Fr.2", "Fr. 2"))
      == CommandResult { stdout: output_header + "A,52.1,32.9,15.0,sandy loam,\n" }
    expect run_wide(input.replace("Fr.2", "Fr0.2"))
      == CommandResult { stdout: output_header + "A,39.1,45.9,15.0,loam,\n" }
    clear = "sample,Fr.<0.002 mm,Fr.0.02-0.002 mm,coarse silt .02-.05 mm,(.05-.2 mm),Fr. 2-0.2 mm\n"
    expect run_wide(clear + "A,15,20,10,25,30\n")
      == CommandResult { stdout: output_header + "A,55.0,30.0,15.0,sandy loam,\n" }
  })
}

test "a name, an ignored cell or a trace amount isn't taken for a heading" with scenarios {
  with_tool(() => {
    input = """
      sample,sieved to,<2um,<50um,<2mm
      Sample,<2mm,17,60,100
      trace,<2mm,<0.1,10,100
      C,<2mm,40,30,29
      """
    expect run_wide(input) == CommandResult {
      exit_code: 1,
      stdout: output_header
        + "Sample,40.0,43.0,17.0,loam,\n"
        + "trace,,,,,line 3: <2um '<0.1' isn't a number\n"
        + "C,,,,,40% finer than 0.002 mm contradicts 30% finer than 0.05 mm\n",
      stderr: ignored("'sieved to'") + warning(doubt(4)) + "soil-texture: refused 2 of 3 samples\n",
    }
  })
}
