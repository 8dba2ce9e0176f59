// --split-sand: the two shares, and then the sizes that it accepts.
import server/scenarios { CommandResult, run_command, write_file }
import ../helpers { input_header, usda_text }
import ../main { loam, stopped, with_tool }

const split_header = "sample,coarser_sand,finer_sand,silt,clay,class,refusal\n"

fn run_split(options: Str, rows: Str) -> CommandResult {
  run_command("--scheme usda.txt --split-sand {options}", input: input_header + rows)
}

test "the sand is split into two shares of the soil without its gravel" with scenarios {
  with_tool(() => {
    rows = "north field,0.002,17\nnorth field,0.05,60\nnorth field,0.1,72\nnorth field,2,100\n"
      + "stony,0.002,8\nstony,0.05,32\nstony,0.1,44\nstony,2,80\nstony,20,100\n"
    for size in ["0.1", ".100", "+1E-1", "0.1\u{a0}"] {
      expect run_split(size, rows) == CommandResult {
        stdout: split_header
          + "north field,28.0,12.0,43.0,17.0,loam,\n"
          + "stony,45.0,15.0,30.0,10.0,sandy loam,\n",
      }
    }
  })
}

test "the sand can be split at a sieve that the lab didn't use" with scenarios {
  with_tool(() => {
    rows = "halfway,0.002,10\nhalfway,0.05,40\nhalfway,0.2,70\nhalfway,2,100\n"
      + "few sieves,0.002,12\nfew sieves,0.05,45\nfew sieves,0.25,80\nfew sieves,2,100\n"
      + "all passed,0.002,30\nall passed,0.05,94\nall passed,0.075,100\n"
    expect run_split("1e-1 --decimals 2", rows) == CommandResult {
      stdout: split_header
        + "halfway,45.00,15.00,30.00,10.00,sandy loam,\n"
        + "few sieves,39.93,15.07,33.00,12.00,sandy loam,\n"
        + "all passed,0.00,6.00,64.00,30.00,silty clay loam,\n",
    }
  })
}

test "a tie within one pair of sieves rounds the finer sand up" with scenarios {
  with_tool(() => {
    expect run_split("0.06", "A,0.002,10\nA,0.0072,20\nA,0.72,100\n")
      == CommandResult { stdout: split_header + "A,43.1,3.2,43.7,10.0,loam,\n" }
    write_file("own.txt", usda_text().replace("0.002", "0.004").replace("0.05", "0.0625"))
    input = input_header + "A,0.004,10\nA,0.045,12\nA,0.18,100\n"
    expect run_command("-s own.txt --split-sand 0.075", input: input)
      == CommandResult { stdout: split_header + "A,55.5,11.6,22.9,10.0,sandy loam,\n" }
  })
}

test "with the sand split, a refused sample has four empty shares" with scenarios {
  with_tool(() => {
    rows = "mixed up,0.002,35\nmixed up,0.05,30\nmixed up,2,100\n"
      + "dune,0.25,0\ndune,0.5,60\ndune,2,100\n"
      + "short,0.002,10\nshort,0.05,40\nshort,0.25,80\n"
    expect run_split("0.25", rows) == CommandResult {
      exit_code: 1,
      stdout: split_header
        + "mixed up,,,,,,35% finer than 0.002 mm contradicts 30% finer than 0.05 mm\n"
        + "dune,100.0,0.0,0.0,0.0,sand,\n"
        + "short,,,,,,no measurement at or above the 2 mm cutoff\n",
      stderr: "soil-texture: refused 2 of 3 samples\n",
    }
  })
}

test "the sand of a wide sheet can be split" with scenarios {
  with_tool(() => {
    input = """
      sample,Clay (<2 µm),Silt (2-50 µm),Fine sand (50-250 µm),Coarse sand (250-2000 µm),Gravel (>2 mm)
      pit 1,18,42,25,15,12
      pit 1,9,27,6,18,40
      """
    expect run_command("--scheme usda.txt --wide --split-sand 0.25 --decimals 0", input: input)
      == CommandResult {
        stdout: split_header + "pit 1,15,25,42,18,loam,\npit 1,30,10,45,15,loam,\n",
      }
  })
}

test "a size that's unreadable or outside the sand stops the run, with no warnings" with scenarios {
  with_tool(() => {
    rows = loam + loam.replace("A", "a")
    outside = "has to be above the 0.05 mm silt cutoff and below the 2 mm sand cutoff"
    for size in ["0.05", "2", "5e-2", "0.002", "100", "0", "-0.1"] {
      expect run_split(size, rows) == stopped("--split-sand '{size}' {outside}")
    }

    for size in ["0.1mm", "0,1", "nan", "0.1%"] {
      expect run_split(size, rows) == stopped("--split-sand '{size}' isn't a number")
    }

    long = "0." + "1".repeat(31)
    expect run_split(long, "") == stopped("--split-sand '{long}' has more than 30 decimal places")
  })
}

test "the size has to be within the sand of the user's own scheme" with scenarios {
  with_tool(() => {
    write_file(
      "own.txt",
      "cutoff clay: 0.002\ncutoff silt: 0.02\ncutoff sand: 1\nclass soil: sand >= 0\n",
    )

    input = input_header + "A,0.002,10\nA,0.02,20\nA,0.05,50\nA,1,80\nA,2,100\n"
    expect run_command("-s own.txt --split-sand 0.05", input: input)
      == CommandResult { stdout: split_header + "A,37.5,37.5,12.5,12.5,soil,\n" }
    expect run_command("-s own.txt --split-sand 1.5", input: input).exit_code == 2
  })
}
