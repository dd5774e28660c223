// Loading programs, compilations and re-edits.
import server/scenarios { write_file }
import ./helpers { balance, output, plays, refusal, showings, with_ledger }

test "programs that are listed after they aired are charged then" with scenarios {
  with_ledger(() => {
    _ = output("load log {showings(["2027-01-02 20:00,One,Quiz"])}")
    write_file("quiz.csv", "program,kind,name\nQuiz,clip,Convoy\n")
    _ = output("load programs quiz.csv")
    expect balance() == "1 1 0 1"
  })
}

test "a compilation of an unknown program, or of itself, is refused" with scenarios {
  with_ledger(() => {
    write_file("typo.csv", "program,kind,name\nBest Of,program,Sea War\n")
    expect plays("load programs typo.csv")
      == refusal("Best Of contains the program Sea War, whose own contents aren't listed")
    write_file("loop.csv", "program,kind,name\nSea Wars,program,Best Of\n")
    expect plays("load programs loop.csv")
      == refusal("a program can't contain itself, but these do: Best Of, Sea Wars")
  })
}

test "a re-edit gives no play back, unless it's a correction" with scenarios {
  with_ledger(() => {
    _ = output("load log {showings(["2027-01-02 20:00,One,Sea Wars"])}")
    write_file("cut.csv", "program,kind,name\nSea Wars,clip,Harbor\n")
    expect plays("load programs cut.csv") == refusal(
      "nothing was changed, since it would revise 1 clip broadcast on record. "
        + "Convoy on One at 2027-01-02 20:00 goes from charged to A to off the record. "
        + "If the record is wrong, add --correct. "
        + "Otherwise give a renewed license a new id, or give a re-edit its dates"
    )
    write_file(
      "dated.csv",
      "program,kind,name,until\nSea Wars,clip,Harbor,\nSea Wars,clip,Convoy,2027-01-05\n",
    )
    expect output("load programs dated.csv") == "Read 1 program: 0 new, 1 changed."
    _ = output("load log {showings(["2027-01-06 20:00,One,Sea Wars"])}")
    expect balance() == "1 1 0 1"
    _ = output("load programs --correct cut.csv")
    expect balance() == "0 2 0 2"
  })
}

test "a load names the clip that a program loses" with scenarios {
  with_ledger(() => {
    _ = output("load schedule {showings(["2027-02-01 20:00,Two,Sea Wars"])}")
    expect plays("check --strict").exit_code == 1
    write_file("cut.csv", "program,kind,name\nSea Wars,clip,Harbor\n")
    expect output("load programs cut.csv")
      == "Read 1 program: 0 new, 1 changed.\nDropped the clip Convoy from Sea Wars."
  })
}

test "dropped parts are named once each, all of them, and only if the load is accepted"
    with scenarios {
  with_ledger(() => {
    clips = List.filled_by(12, n => "Clip {n + 10}")
    write_file(
      "many.csv",
      "program,kind,name,until\nalso,clip,x,\nBest Of,program,Sea Wars,\nBest Of,clip,news,\n"
        + "Best Of,clip,Sea Wars,2027-01-01\nBest Of,clip,Sea Wars,\nBest Of,program,News,\n"
        + clips.reversed().map(clip => "News,clip,{clip},\n").join(""),
    )
    expect output("load programs many.csv") == "Read 3 programs: 1 new, 2 changed."
    _ = output("load log {showings(["2027-01-02 20:00,One,also"])}")
    write_file("cut.csv", "program,kind,name\nALSO,none,\nNews,none,\nBest Of,clip,News\n")
    write_file("rest.csv", "program,kind,name,from\nbest of,program,SEA WARS,2027-03-01\n")
    refused_load = plays("load programs cut.csv rest.csv")
    expect refused_load.exit_code == 2 and refused_load.stdout == ""
    expect not refused_load.stderr.contains("Dropped")
    expect output("load programs --correct cut.csv rest.csv") == """
      Read 3 programs: 0 new, 3 changed.
      Dropped the clip Sea Wars from Best Of.
      Dropped the program News from Best Of.
      {clips.map(clip => "Dropped the clip {clip} from News.").join("\n")}
      Dropped the clip x from also.
      Revised 1 clip broadcast:
        x on One at 2027-01-02 20:00 goes from uncovered to off the record
      """
  })
}
