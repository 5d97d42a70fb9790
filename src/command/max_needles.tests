// The limit on needles.
import server/scenarios { CommandResult, read_file, run_command, write_file }
import ./tool { printed, with_tool }

fn refusal(max_needles: Int) -> CommandResult {
  CommandResult {
    exit_code: 2,
    stderr: "needles: this panel has more needles than --max-needles {max_needles} allows."
      + " Try fewer seeds, a larger gap between offshoots, or fewer generations\n",
  }
}

const six_needles = "--seeds 2 --generations 1 --offshoot-gap 60"

test "a panel with exactly --max-needles needles is made" with scenarios {
  with_tool(() => {
    expect printed("{six_needles} --max-needles 6") == printed(six_needles)
    expect printed("{six_needles} --tips --max-needles 6") == """
      needle,parent,start_x,start_y,start_time,end_x,end_y,end_time,cause,stopped_by
      0,,81.5092,163.4831,8.976000,77.7189,95.517,20.710891,hit,1
      0,,81.5092,163.4831,8.976000,83.5457,200,15.280931,frame,bottom
      1,,126.1346,90.5257,7.215000,300,72.6015,19.580785,frame,right
      1,,126.1346,90.5257,7.215000,0,103.5292,16.186038,frame,left
      2,1,147.4217,88.3311,8.729000,138.3154,0,15.224222,frame,top
      3,1,61.8092,97.1571,11.790000,51.7928,0,18.492618,frame,top
      4,1,245.8572,78.1832,15.730000,258.416,200,26.863670,frame,bottom
      5,1,264.8806,76.222,17.083000,257.0226,0,25.038122,frame,top

      """

    expect printed("--seeds 0 --max-needles 0") == printed("--seeds 0")
    expect printed("{six_needles} --max-needles {Int.max_value()}") == printed(six_needles)
  })
}

test "a panel with more is refused, and no file is made or changed" with scenarios {
  (options, max_needles) = each(
    (six_needles, 5),
    ("--offshoot-gap 0.01 --generations 10", 5000),
    ("--seeds 3 --generations 0", 2),
    ("--seeds 1", 0),
  )

  output = each("", " --tips", " -o new.svg", " -o old.svg")
  with_tool(() => {
    write_file("old.svg", "an earlier panel")
    expect run_command("{options} --max-needles {max_needles}{output}") == refusal(max_needles)
    expect read_file("old.svg") == "an earlier panel" and read_file("new.svg") is none
  })
}

test "more than a million seeds are refused by default" with scenarios {
  with_tool(() => {
    expect run_command("--seeds {each(1_000_001, 1_000_000_000)}") == refusal(1_000_000)
  })
}

test "--max-needles counts the needles that are left out" with scenarios {
  options = "--frame 40x30 --seeds 3 --offshoot-gap 12 --min-length 2"
  with_tool(() => {
    expect run_command("{options} --max-needles 7") == refusal(7)
    expect printed("{options} --max-needles 8") == printed(options)
  })
}
