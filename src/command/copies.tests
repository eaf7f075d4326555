// Repeated mistakes that make a group of their own.
import server/scenarios { CommandResult, run_command }
import ../helpers { dealt, header, heap, plot, transect }
import ../main { with_tool }
import ./machine { check_review }

test "careful museums with too few records aren't blamed for another's swaps" with scenarios {
  input =
    "{header}\n" + heap("Mantella", 9, "ABC", -20.0, 47.0) + heap("Mantella", 10, "D", 47.0, -20.0)
  with_tool(() => {
    expect run_command("", input: input).stdout == """
      19  records
       0  accepted
       0  questioned, 0 with a proposed repair
      19  unassessed

      Recurring mistakes: none

      Populations: none

      Proposed repairs: none

      """
  })
}

test "a tenth lost sign doesn't make a population, though only six can be repaired" with scenarios {
  input = "{header}\n"
    + heap("Mantella", 60, "ABC", -20.0, 47.0)
    + heap("Mantella", 6, "D", 20.0, 47.0)
    + heap("Mantella", 4, "D", 20.2, 47.0)
  with_tool(() => {
    expect run_command("", input: input).stdout == """
      70  records
      60  accepted
      10  questioned, 6 with a proposed repair
       0  unassessed

      Recurring mistakes
      collection  mistake                       records  share
      D           latitude lost its minus sign        6  60.0%

      Populations
      species   records  collections  latitude  longitude  spread km  radius km
      Mantella       60            3   -20.000     47.000          0         10

      Proposed repairs
      line  species   collection  typed   proposed  mistake
        62  Mantella  D           20, 47  -20, 47   latitude lost its minus sign
        63  Mantella  D           20, 47  -20, 47   latitude lost its minus sign
        64  Mantella  D           20, 47  -20, 47   latitude lost its minus sign
        65  Mantella  D           20, 47  -20, 47   latitude lost its minus sign
        66  Mantella  D           20, 47  -20, 47   latitude lost its minus sign
        67  Mantella  D           20, 47  -20, 47   latitude lost its minus sign

      """
  })
}

test "a separate copy is overruled right at each limit, and stands just short of it"
    with scenarios {
  south = plot(-20.0, 47.0, 30)
  north = transect(20.1, 46.9, 12)
  beyond = transect(20.1, 48.11, 5)
  input = "{header}\n"
    + dealt("Three quarters", "ABC", south[..18])
    + dealt("Three quarters", "XXXXXXXXXYYY", north)
    + dealt("Under three quarters", "ABC", south[..18])
    + dealt("Under three quarters", "XXXXXXXXYYYY", north)
    + dealt("Twice", "ABC", south[..24])
    + dealt("Twice", "XY", north)
    + dealt("Under twice", "ABC", south[..23])
    + dealt("Under twice", "XY", north)
    + dealt("Two thirds", "ABC", south)
    + dealt("Two thirds", "XY", north[..8] + beyond[..4])
    + dealt("Under two thirds", "ABC", south)
    + dealt("Under two thirds", "XY", north[..7] + beyond)
  with_tool(() => {
    expect run_command("-r species", input: input).stdout == """
      species,records,accepted,questioned,unassessed,populations
      Three quarters,30,18,12,0,1
      Under three quarters,30,30,0,0,2
      Twice,36,24,12,0,1
      Under twice,35,35,0,0,2
      Two thirds,42,30,12,0,1
      Under two thirds,42,42,0,0,2

      """
  })
}

test "one collection's copy is overruled at two thirds, and just short of that too" with scenarios {
  fitting = each(8, 7)
  input = "{header}\n"
    + dealt("Frog", "ABC", plot(-20.0, 47.0, 30))
    + dealt("Frog", "X", transect(20.1, 46.9, fitting) + transect(20.1, 48.11, 12 - fitting))
  with_tool(() => {
    expect run_command("-r species", input: input).stdout.cut('\n').1 == "Frog,42,30,12,0,1\n"
  })
}

test "one collection's copy is overruled by half its records, or by a small group" with scenarios {
  archive = "{header}\n"
    + heap("Half", 30, "ABC", -20.0, 47.0)
    + heap("Half", 5, "D", 20.0, 47.0)
    + heap("Half", 5, "D", 20.2, 47.0)
    + heap("Under half", 30, "ABC", -20.0, 47.0)
    + heap("Under half", 5, "D", 20.0, 47.0)
    + heap("Under half", 6, "D", 20.2, 47.0)
    + heap("Shared two thirds", 30, "ABC", -20.0, 47.0)
    + heap("Shared two thirds", 8, "DE", 20.0, 47.0)
    + heap("Shared two thirds", 4, "DE", 20.2, 47.0)
    + heap("Shared under two thirds", 30, "ABC", -20.0, 47.0)
    + heap("Shared under two thirds", 7, "DE", 20.0, 47.0)
    + heap("Shared under two thirds", 5, "DE", 20.2, 47.0)
    + heap("Small and better", 5, "ABC", -20.0, 47.0)
    + heap("Small and better", 10, "D", 47.0, -20.0)
    + heap("Small and no better", 4, "AB", -20.0, 47.0)
    + heap("Small and no better", 10, "D", 47.0, -20.0)
    + heap("Small against shared", 9, "ABCG", -20.0, 47.0)
    + heap("Small against shared", 10, "DE", 47.0, -20.0)
    + heap("Small once trimmed", 9, "ABC", -20.0, 47.0)
    + heap("Small once trimmed", 8, "ABC", -23.0, 47.0)
    + heap("Small once trimmed", 10, "D", 20.0, 47.0)
    + heap("Small and right", 1, "A", -20.0, 47.0)
    + heap("Small and right", 10, "D", 47.0, -20.0)
    + heap("Copy called right", 9, "ABC", -20.0, 47.0)
    + heap("Copy called right", 10, "D", 47.0, -20.0)
    + heap("Another population", 9, "ABC", -20.0, 47.0)
    + heap("Another population", 10, "D", 47.0, -20.0)
    + heap("Another population", 12, "ABC", 5.0, -57.0)
  decided = "{header},decision\nSmall and right,A,-20,47,right\nCopy called right,D,47,-20,right\n"
  expected = """
    species,records,accepted,questioned,unassessed,populations
    Half,40,30,10,0,1
    Under half,41,41,0,0,2
    Shared two thirds,42,30,12,0,1
    Shared under two thirds,42,42,0,0,2
    Small and better,15,0,0,15,0
    Small and no better,14,10,4,0,1
    Small against shared,19,10,9,0,1
    Small once trimmed,27,0,0,27,0
    Small and right,11,1,0,10,0
    Copy called right,19,10,9,0,1
    Another population,31,12,19,0,1

    """

  check_review(archive, decided, "--report species", CommandResult { stdout: expected })
}

test "a small group counts against a copy, even if it looks like a copy itself" with scenarios {
  input = "{header}\n"
    + heap("With slips", 30, "ABC", -20.0, 47.0)
    + heap("With slips", 6, "ABC", 20.0, 47.0)
    + heap("With slips", 3, "ABC", 20.2, 47.0)
    + heap("With slips", 10, "D", 47.0, 20.15)
    + heap("Without", 30, "ABC", -20.0, 47.0)
    + heap("Without", 10, "D", 47.0, 20.15)
  with_tool(() => {
    expect run_command("-r species", input: input).stdout == """
      species,records,accepted,questioned,unassessed,populations
      With slips,49,30,19,0,1
      Without,40,40,0,0,2

      """
  })
}

test "a confirmed population comes first, and overrules its copy" with scenarios {
  archive = """
    species,collection,latitude,longitude
    Outvoted,Survey,-20.6,47.1
    Outvoted,Survey,-19.4,47.2
    Outvoted,Survey,-20.1,46.4
    Outvoted,Survey,-20,47.7
    Outvoted,A,47.1,-20.1
    Outvoted,B,47.3,-19.9
    Outvoted,C,46.9,-20.2
    Twin,Survey,-20.6,47.1
    Twin,Survey,-19.4,47.2
    Twin,Survey,-20.1,46.4
    Twin,Survey,-20,47.7
    Twin,X,20.1,47.1
    Twin,X,19.9,47.3
    Twin,X,20.2,46.9
    Both,Survey,-20.6,47.1
    Both,Survey,-19.4,47.2
    Both,Survey,-20.1,46.4
    Both,Survey,-20,47.7
    Both,X,20.1,47.1
    Both,X,19.9,47.3
    Both,X,20.2,46.9
    Trimmed,Survey,-20.6,47.1
    Trimmed,Survey,-19.4,47.2
    Trimmed,Survey,-20.1,46.4
    Trimmed,Survey,-20,47.7
    Trimmed,Survey,-23.9,47.1
    Trimmed,A,47.1,-20.1
    Trimmed,B,47.3,-19.9
    Trimmed,C,46.9,-20.2

    """

  decided = """
    species,collection,latitude,longitude,decision
    Outvoted,Survey,-20.6,47.1,right
    Twin,X,19.9,47.3,right
    Both,X,19.9,47.3,right
    Both,Survey,-20.6,47.1,right
    Trimmed,Survey,-23.9,47.1,right

    """

  expected = """
    species,population,records,collections,latitude,longitude,spread_km,radius_km
    Outvoted,1,4,1,-20.026,47.100,68,74
    Twin,1,3,1,20.067,47.100,22,28
    Twin,2,4,1,-20.026,47.100,68,74
    Both,1,4,1,-20.026,47.100,68,74
    Both,2,3,1,20.067,47.100,22,28
    Trimmed,1,4,1,-20.026,47.100,68,74
    Trimmed,2,3,3,47.100,-20.067,20,26

    """

  check_review(archive, decided, "--min-records 3 -r populations", CommandResult {
    stdout: expected,
  })
}
