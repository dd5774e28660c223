// Ledgers that earlier versions saved.
import bytes
import unicode
import server/scenarios { read_file_bytes, write_file }
import ../ledger { Ledger }
import ./helpers {
  balance, damaged_ledger, flip_a_bit_of, output, plays, refusal, sample_header, showings,
  with_ledger,
}

// This was saved before there were checksums or clashes, when a plan ended by the day's log. It has
// Sea Wars at 20:00 and 20:00:12, a plan between 06:00 and 23:00, and one between 22:00 and 00:30.
const unchecked_ledger: [u8] = embed "../golden/unchecked.ledger"

test "an older ledger opens under today's rules, and is protected from its next save"
    with scenarios {
  with_ledger(() => {
    write_file("plays.ledger", unchecked_ledger)
    planned = plays("planned --csv")
    expect planned.stdout.lines()[1..] == ["2027-01-04 20:00,One,Sea Wars,Convoy,reserved,A,"]
    expect balance() == "2 2 1 1"
    expect read_file_bytes("plays.ledger") == copy unchecked_ledger

    expect output("load log {showings(["2027-01-02 20:00:12,One,Sea Wars"])}")
      == "Read 1 transmission: 0 new."
    expect plays("planned --csv") == planned
    flip_a_bit_of("Convoy")
    expect plays("planned --csv") == refusal(damaged_ledger)
  })
}

// This is the demo, as it was saved when a license had one clip.
const one_clip_ledger: [u8] = embed "../golden/one_clip.ledger"

test "a ledger from when a license had one clip answers as it did" with scenarios {
  with_ledger(() => {
    write_file("plays.ledger", one_clip_ledger)
    balances = """
      CLIP             LICENSE  CHANNELS  UNTIL           PLAYS  SPENT       LEFT  RESERVED      SPARE  STATUS
      Atlantic convoy  NR-101   One; Two  2027-02-28          2      2          0         0          0  used up
      Atlantic convoy  NR-188   One       2028-08-31          2      0          2         2          0  all reserved
      Harbor at dawn   FM-7     all       perpetual   unlimited      3  unlimited         3  unlimited  open
      Victory parade   PA-52    One       2027-01-31          3      0          3         1          2  open
      """
    expect output("remaining") == balances
    expect plays("check").stdout == """
      TIME              CHANNEL  PROGRAM        CLIP             PROBLEM
      2027-02-20 20:00  One      The War Years  Victory parade   PA-52 is good only until 2027-01-31
      2027-03-06 20:00  One      Sea Wars       Atlantic convoy  no plays left on NR-188

      """
    write_file(
      "same.csv",
      "repeat_channel,{sample_header}"
        + "any,NR-101,Atlantic convoy,One;Two,2026-06-01,2027-02-28,2,1,24\n",
    )
    expect output("load licenses same.csv").lines()[0] == "Read 1 license: 0 new, 0 changed."
    expect output("remaining") == balances
  })
}

test "an older ledger's names match their look-alikes, but two that it has stay two"
    with scenarios {
  with_ledger(() => {
    var older = Ledger {}
    for name in ["Britain’s War", "Sea Wars", "Sea  Wars"] {
      older.names.spellings[(:program, unicode.name_key(name))] = name
    }

    write_file("plays.ledger", bytes.encode(older))
    log = showings([
      "2027-01-02 20:00,One,Britain's War",
      "2027-01-03 20:00,One,sea  wars",
      "2027-01-04 20:00,One,sea wars",
      "2027-01-05 20:00,One,Sea\u{a0}Wars",
    ])
    _ = output("load log {log}")
    expect output("unlisted --csv").lines()[1..]
      == ["Britain’s War,1,0", "Sea  Wars,1,0", "Sea Wars,2,0"]
  })
}

// This was saved when few quotes and dashes matched, from the log below. Of its five programs,
// "Few" and Sea−Wars have Convoy, and 'Few' has no clips. One became «Eins», and then Yesterday.
const few_quotes_ledger: [u8] = embed "../golden/few_quotes.ledger"

test "a ledger from when few quotes matched answers as it did, and its log adds nothing"
    with scenarios {
  with_ledger(() => {
    write_file("plays.ledger", few_quotes_ledger)
    log = showings([
      "2027-01-02 20:00,One,“Few”",
      "2027-01-03 20:00,One,‘Few’",
      "2027-01-04 20:00,«Eins»,„Few“",
      "2027-01-05 20:00,Kids´ TV,Sea−Wars",
      "2027-01-06 20:00,Kids’ TV,Sea–Wars",
    ])
    for _ in 0..2 {
      expect output("history") == """
        TIME              CHANNEL    PROGRAM   CLIP    COVER    LICENSE  DETAIL
        2027-01-02 20:00  Yesterday  "Few"     Convoy  charged  A
        2027-01-05 20:00  Kids´ TV   Sea−Wars  Convoy  charged  A
        """
      expect output("unlisted --csv").lines()[1..] == ["Sea–Wars,1,0", "„Few“,1,0"]
      expect output("load log {log}").lines()[0] == "Read 5 transmissions: 0 new."
    }

    expect output("load log {showings(["2027-01-02 20:00,„Eins“,“Few”"])}")
      == "Read 1 transmission: 0 new."
  })
}

test "an older ledger's channel can be renamed" with scenarios {
  with_ledger(() => {
    write_file("plays.ledger", each(unchecked_ledger, one_clip_ledger))
    before = output("history --csv")
    expect output("rename channel one Yesterday").starts_with("Renamed the channel One to")
    expect output("history --csv") == before.replace("One", "Yesterday")
  })
}
