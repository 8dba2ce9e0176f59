// Quotes that may hide a row, second rows of headings, and names that may be slips.
import server/scenarios { CommandResult, run_command }
import ../helpers {
  input_headings, output_header, row_in_a_cell, rows_read_as_one, second_headings,
}
import ../main { loam, run_rows, run_wide, stopped, warning, with_tool }

test "ditto marks that hide a row stop the run" with scenarios {
  with_tool(() => {
    in_notes = "{input_headings},notes\nB,0.002,15,hydrometer\n"
      + "B,0.02,40,\"\nB,0.05,70,\"\nB,0.25,72,sieve\nB,2,100,sieve\n"
    expect run_command("-s usda.txt", input: in_notes)
      == stopped("standard input: line 3: {row_in_a_cell}")
    in_site = "sample,site,diameter_mm,percent_finer\nB,north,0.002,15\nB,north,0.01,30\n"
      + "B,\",0.02,40\nB,\",0.05,70\nB,north,2,100\n"
    expect run_command("-s usda.txt", input: in_site)
      == stopped("standard input: line 4: {row_in_a_cell}")
  })
}

test "ditto marks in three columns stop the run too" with scenarios {
  with_tool(() => {
    input = """
      sample,site,date,by,diameter_mm,percent_finer
      B,north,1 May,JS,0.002,15
      B,",",",0.05,70
      B,",",",0.25,72
      B,north,2 May,JS,2,100
      """
    expect run_command("-s usda.txt", input: input)
      == stopped("standard input: line 3: {rows_read_as_one}")
    other = """
      sample,site,by,date,diameter_mm,percent_finer
      B,x,y,z,0.002,15
      B,",",",0.02,40
      B,",",",0.05,70
      B,x,y,z,2,100
      """
    expect run_command("-s usda.txt", input: other)
      == stopped("standard input: line 3: {rows_read_as_one}")
  })
}

test "ditto marks stop the run in a wide sheet too" with scenarios {
  with_tool(() => {
    input = "sample,site,by,date,<2um\nA,x,y,z,15\nB,\",\",\",40\nC,\",\",\",70\n"
    expect run_wide(input) == stopped("standard input: line 3: {rows_read_as_one}")
  })
}

test "a note may have two lines, many commas or a doubled quote" with scenarios {
  with_tool(() => {
    input = "{input_headings},notes\nB,0.002,15,\"wet, dark,\nsticky\"\n"
      + "B,0.05,70,\"a, b, c, d\"\nB,2,100,\nB,9.5,100,\"3/8\"\"\"\n"
    expect run_command("-s usda.txt", input: input)
      == CommandResult { stdout: output_header + "B,30.0,55.0,15.0,silt loam,\n" }
  })
}

test "a second row of headings stops the run, even if it matches the first" with scenarios {
  with_tool(() => {
    input = "sample,<2um,2-50um,50-2000um\nA,10,20,70\nsample,50-2000um,2-50um,<2um\nB,70,20,10\n"
    expect run_wide(input) == stopped("standard input: line 3: {second_headings}")
    expect run_rows(loam + "Sample,Diameter_mm,Percent_finer\n" + loam.replace("A", "B"))
      == stopped("standard input: line 5: {second_headings}")
  })
}

test "names that differ only in case stay apart, with a warning" with scenarios {
  with_tool(() => {
    rows =
      "P1 Ab,0.002,17\nP1 Ab,0.05,60\nP1 Ab,2,100\nP1 AB,0.002,27\nP1 AB,0.05,60\nP1 AB,2,100\n"
    expect run_rows(rows) == CommandResult {
      stdout: output_header + "P1 Ab,40.0,43.0,17.0,loam,\nP1 AB,40.0,33.0,27.0,clay loam,\n",
      stderr: warning("samples P1 Ab and P1 AB differ only in case"),
    }
  })
}

test "a refused name is warned of too, on one whole line, unless the run stops" with scenarios {
  with_tool(() => {
    tail = "1".repeat(2000)
    rows = "\"B\n\u{1b}{tail}\",2,100\n\"b\n\u{1b}{tail}\",2,n/a\n"
    expect run_rows(rows).stderr
      == warning("samples B\\x0a\\x1b{tail} and b\\x0a\\x1b{tail} differ only in case")
        + "soil-texture: refused 2 of 2 samples\n"
    expect run_rows(rows + ",2,100") == stopped("standard input: line 6: the sample has no name")
  })
}
