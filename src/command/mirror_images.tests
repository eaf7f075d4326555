// Lost signs near the equator or the prime meridian, which are linked to the true records.
import server/scenarios { CommandResult, run_command }
import ../helpers { at, dealt, header, lines, plot, transect }
import ../main { with_tool }
import ./machine { check_review }

test "a collection that keeps losing a sign near the equator gets repairs" with scenarios {
  slips = [at(0.95, -78.1), at(1.0, -78.2), at(1.05, -78.15), at(1.02, -78.05)]
  input = "{header}\n"
    + dealt("Andean frog", "ABC", plot(-0.9, -78.0, 12))
    + lines("Andean frog", "X", slips)
  with_tool(() => {
    expect run_command("", input: input).stdout == """
      16  records
      12  accepted
       4  questioned, 4 with a proposed repair
       0  unassessed

      Recurring mistakes
      collection  mistake                       records   share
      X           latitude lost its minus sign        4  100.0%

      Populations
      species      records  collections  latitude  longitude  spread km  radius km
      Andean frog       12            3    -1.000    -78.150         15         20

      Proposed repairs
      line  species      collection  typed         proposed       mistake
        14  Andean frog  X           0.95, -78.1   -0.95, -78.1   latitude lost its minus sign
        15  Andean frog  X           1, -78.2      -1, -78.2      latitude lost its minus sign
        16  Andean frog  X           1.05, -78.15  -1.05, -78.15  latitude lost its minus sign
        17  Andean frog  X           1.02, -78.05  -1.02, -78.05  latitude lost its minus sign

      """
  })
}

test "lost signs near the prime meridian get the repairs that land in the population"
    with scenarios {
  input = "{header}\n"
    + dealt("Newt", "AB", plot(53.0, -1.0, 12, step: (0.5, 0.4)))
    + lines("Newt", "X", [at(52.6, 1.3), at(52.3, 1.9), at(51.2, 1.0)])
  with_tool(() => {
    expect run_command("-r repairs", input: input).stdout.cut('\n').1 == """
      14,,Newt,X,52.6,1.3,longitude_minus,52.6,-1.3,1,23
      15,,Newt,X,52.3,1.9,longitude_minus,52.3,-1.9,1,30

      """
  })
}

test "a mirror image is set aside only if it meets every condition" with scenarios {
  south = plot(-0.25, 30.0, 12)
  north = transect(0.35, 29.9, 12)
  input = "{header}\n"
    + dealt("At a quarter degree", "ABC", south)
    + dealt("At a quarter degree", "X", north[..3])
    + dealt("Nearer the line", "ABC", plot(-0.24, 30.0, 12))
    + dealt("Nearer the line", "X", north[..3])
    + dealt("Two slips", "ABC", south)
    + dealt("Two slips", "X", north[..2])
    + dealt("Three of four", "ABC", south)
    + dealt("Three of four", "XXXY", north[..4])
    + dealt("Three of five", "ABC", south)
    + dealt("Three of five", "XXXYY", north[..5])
    + dealt("Nine in the south", "ABC", south[..9])
    + dealt("Nine in the south", "X", north[..3])
    + dealt("Tied", "A", south)
    + dealt("Tied", "X", north)
    + dealt("One of three fits", "ABC", south)
    + dealt("One of three fits", "X", [north[0], at(0.35, 30.9), at(0.35, 31.0)])
    + dealt("Date line", "ABC", plot(-17.0, -179.2, 12))
    + dealt("Date line", "X", [at(-17.1, 179.3), at(-17.1, 179.35), at(-17.1, 179.4)])
  with_tool(() => {
    expect run_command("-r species", input: input).stdout == """
      species,records,accepted,questioned,unassessed,populations
      At a quarter degree,15,12,3,0,1
      Nearer the line,15,15,0,0,1
      Two slips,14,14,0,0,1
      Three of four,16,12,4,0,1
      Three of five,17,17,0,0,1
      Nine in the south,12,12,0,0,1
      Tied,24,24,0,0,1
      One of three fits,15,15,0,0,1
      Date line,15,15,0,0,1

      """
  })
}

test "a right record decides between the sides of the equator" with scenarios {
  archive = """
    species,collection,latitude,longitude
    Real far side,A,-1.3,-78.1
    Real far side,A,-0.7,-77.9
    Real far side,B,-1,-78.4
    Real far side,B,-1.1,-77.6
    Real far side,X,1,-78
    Real far side,X,0.9,-78.1
    Real far side,X,1.1,-77.9
    Mostly mistyped,A,-1.3,-78.1
    Mostly mistyped,A,-0.7,-77.9
    Mostly mistyped,A,-1,-78.4
    Mostly mistyped,A,-1.1,-77.6
    Mostly mistyped,X,1,-78
    Mostly mistyped,X,0.9,-78.1
    Mostly mistyped,X,1.1,-77.9
    Mostly mistyped,X,1.2,-78
    Mostly mistyped,X,0.8,-78
    Undecided,A,-1.3,-78.1
    Undecided,A,-0.7,-77.9
    Undecided,B,-1,-78.4
    Undecided,B,-1.1,-77.6
    Undecided,X,1,-78
    Undecided,X,0.9,-78.1
    Undecided,X,1.1,-77.9
    Shared,A,-1.3,-78.1
    Shared,A,-0.7,-77.9
    Shared,A,-1,-78.4
    Shared,A,-1.1,-77.6
    Shared,X,1,-78
    Shared,Y,0.9,-78.1
    Shared,Z,1.1,-77.9
    Too few,A,10,10
    Too few,A,10.1,10
    Too few,B,10,10.1

    """

  decided = """
    species,collection,latitude,longitude,decision
    Real far side,X,1,-78,right
    Mostly mistyped,A,-1.3,-78.1,right
    Shared,A,-1.3,-78.1,right
    Too few,A,10,10,right
    Too few,B,10,10.1,wrong

    """

  expected = """
    species,records,accepted,questioned,unassessed,populations
    Real far side,7,7,0,0,1
    Mostly mistyped,9,4,5,0,1
    Undecided,7,4,3,0,1
    Shared,7,7,0,0,1
    Too few,3,1,1,1,0

    """

  check_review(archive, decided, "--min-records 3 -r species", CommandResult { stdout: expected })
}
