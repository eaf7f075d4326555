// Feeding back a file of decisions.
import server/scenarios { CommandResult, run_command, write_file }
import ../helpers { at, dealt, header }
import ../main { with_tool }
import ./machine { check_review }

const mantellas = """
  species,collection,latitude,longitude
  Mantella baroni,Harbor,-20.1,47.5
  Mantella baroni,Harbor,-20.6,47.9
  Mantella baroni,Field,-19.7,47.2
  Mantella baroni,Field,-20.3,48.1
  Mantella baroni,Field,-19.9,47.7
  Mantella baroni,Old College,51.496,-0.176
  Mantella baroni,Old College,51.496,-0.176
  Mantella baroni,Old College,51.496,-0.176
  Mantella baroni,Old College,20.2,47.6
  Mantella baroni,Field,-12.5,49.2

  """

test "a decided record's reason says so" with scenarios {
  archive = """
    species,collection,latitude,longitude
    Rana,A,-20.1,47.5
    Rana,A,-20.6,47.9
    Rana,B,-19.7,47.2
    Rana,B,-20.3,48.1
    Rana,B,-20.2,47.6
    Rana,A,-12.50,49.20
    Rana,B,-12.5,49.2
    Rana,A,20.2,47.6
    Rana,A,20.3,47.6
    Rana,A,0,0
    Rana,A,-20,200
    Rana,A,,47
    Bufo,A,-12.5,49.2
    Bufo,A,5,6
    Bufo,A,7,8

    """

  decided = """
    line,id,species,collection,latitude,longitude,status,Decision
    90,x0,Rana,B,-20.2,47.6,questioned,wrong
    91,x1,Rana,A,-12.5,49.2,questioned,Right
    92,x2,Rana,A,20.2,47.6,questioned, right 
    93,x3,Rana,A,20.3,47.6,questioned,
    94,x4,Rana,A,0,0,questioned,WRONG
    95,x5,Rana,A,-20,200,questioned,wrong
    96,x6,Rana,A,,47,questioned,wrong
    97,x7,Bufo,A,5,6,questioned,right
    98,x8,Bufo,A,7,8,questioned,wrong

    """

  expected = """
    line,id,species,collection,latitude,longitude,status,reason
    2,,Rana,A,-20.1,47.5,accepted,
    3,,Rana,A,-20.6,47.9,accepted,
    4,,Rana,B,-19.7,47.2,accepted,
    5,,Rana,B,-20.3,48.1,accepted,
    6,,Rana,B,-20.2,47.6,questioned,reviewed as wrong
    7,,Rana,A,-12.50,49.20,accepted,reviewed as right
    8,,Rana,B,-12.5,49.2,questioned,outside every population
    9,,Rana,A,20.2,47.6,accepted,reviewed as right
    10,,Rana,A,20.3,47.6,questioned,outside every population
    11,,Rana,A,0,0,questioned,reviewed as wrong
    12,,Rana,A,-20,200,questioned,off the globe
    13,,Rana,A,,47,unassessed,missing coordinate
    14,,Bufo,A,-12.5,49.2,unassessed,no established population
    15,,Bufo,A,5,6,accepted,reviewed as right
    16,,Bufo,A,7,8,questioned,reviewed as wrong

    """

  check_review(archive, decided, "--min-records 3 -r records", CommandResult { stdout: expected })
}

test "a wrong record gets the repairs that move it, and a right one gets none" with scenarios {
  archive = """
    species,collection,latitude,longitude
    Newt,A,52,-1.5
    Newt,A,53,-0.1
    Newt,B,52.4,1.4
    Newt,B,51.3,0.2
    Newt,X,52.1,0.8
    Newt,X,52.2,0.7
    Gecko,A,29.5,30
    Gecko,A,30.5,30.2
    Gecko,B,30.1,29.4
    Gecko,X,30,30
    Gecko,X,30.2,29.9
    Toad,A,-19,146
    Toad,A,-19.8,145.5
    Toad,B,-18.6,145.2
    Toad,X,145.6,-19.2
    Toad,X,19.1,145.7
    Toad,X,19.3,145.5
    Skink,A,-17.3,179.5
    Skink,A,-16.6,-179.6
    Skink,B,-17.2,-179.7
    Skink,X,-17,180

    """

  decided = """
    species,collection,latitude,longitude,decision
    Newt,X,52.1,0.8,wrong
    Gecko,X,30,30,wrong
    Gecko,X,30.2,29.9,wrong
    Toad,X,145.6,-19.2,wrong
    Toad,X,19.1,145.7,right
    Skink,X,-17,180,wrong

    """

  expected = """
    line,id,species,collection,latitude,longitude,mistake,proposed_latitude,proposed_longitude,population,km_from_middle
    6,,Newt,X,52.1,0.8,longitude_minus,52.1,-0.8,1,65
    12,,Gecko,X,30.2,29.9,swapped,29.9,30.2,1,35
    16,,Toad,X,145.6,-19.2,swapped,-19.2,145.6,1,8
    18,,Toad,X,19.3,145.5,latitude_minus,-19.3,145.5,1,20

    """

  check_review(archive, decided, "--min-records 3 -r repairs", CommandResult { stdout: expected })
}

test "a decision finds its record, however either file writes the number" with scenarios {
  archive = "{header}\n"
    + dealt("F", "ABC", List.filled(30, at(-20.7, 47.7)) + List.filled(30, at(-20.73, 47.7)))
    + """
      F, D, 20.73196525, 47.7
      F,E,+20.73196525,47.7
      F,G,20.73196525,47.7
      F,H, 20.73196525,47.7
      F,I,2.0731965249e1,47.7

      """

  decided = """
    species,collection,latitude,longitude,decision
    F,D,20.73196525,47.7,right
    F,E,20.7319653,47.7,right
    F,G,2073196525e-8,47.7,right
    F,H,20.7319652,47.7,right

    """

  expected = """
    65  records
    63  accepted
     2  questioned, 2 with a proposed repair
     0  unassessed

    Reviewed records: 3 right, 0 wrong
    Unused decisions: 1

    Recurring mistakes: none

    Populations
    species  records  collections  latitude  longitude  spread km  radius km
    F             60            3   -20.715     47.700          2         10

    Proposed repairs
    line  species  collection  typed             proposed           mistake
      65  F        H           20.7319653, 47.7  -20.7319653, 47.7  latitude lost its minus sign
      66  F        I           20.7319652, 47.7  -20.7319652, 47.7  latitude lost its minus sign

    """

  check_review(archive, decided, "", CommandResult { stdout: expected })
}

test "the summary counts the reviewed records and the unused decisions" with scenarios {
  decided = """
    species,collection,latitude,longitude,decision
    Mantella baroni,Old College,51.496,-0.176,wrong
    Mantella baroni,Field,-12.5,49.2,right
    Mantella baroni,Harbor,20.6,47.9,wrong

    """

  expected = """
    10  records
     6  accepted
     4  questioned, 1 with a proposed repair
     0  unassessed

    Reviewed records: 1 right, 3 wrong
    Unused decisions: 1

    Recurring mistakes: none

    Populations
    species          records  collections  latitude  longitude  spread km  radius km
    Mantella baroni        5            2   -20.120     47.680         48         69

    Proposed repairs
    line  species          collection   typed       proposed     mistake
      10  Mantella baroni  Old College  20.2, 47.6  -20.2, 47.6  latitude lost its minus sign

    """

  check_review(mantellas, decided, "--min-records 3", CommandResult { stdout: expected })
}

test "a repeated decision counts its records once, but counts each time that it's unused"
    with scenarios {
  with_tool(() => {
    write_file("in", "{header}\n" + "a,A,1,2\n".repeat(1001) + "a,A,3,4\n".repeat(1002))
    write_file(
      "decided",
      "{header},decision\n" + "a,A,1,2,right\na,A,3,4,wrong\na,B,1,2,wrong\n".repeat(1000),
    )
    expect run_command("in --decisions decided").stdout
      .contains("\n\nReviewed records: 1,001 right, 1,002 wrong\nUnused decisions: 1,000\n\n")

    write_file("decided", "{header},decision\n")
    expect run_command("in --decisions decided").stdout
      .contains("\n\nReviewed records: 0 right, 0 wrong\nUnused decisions: 0\n\n")
  })
}

test "the decisions report has each row as it was written, with its count of records"
    with scenarios {
  archive = """
    species,collection,latitude,longitude
    "Hyla, sp.",A,-5.25,30
    "Hyla, sp.",A,-5.250,30.0
    "Hyla, sp.",,-5.25,30
    "Hyla, sp.",A,-5.25,180
    ,A,1,2
    "Hyla, sp.",A,x,30

    """

  decided = """
    species,collection,latitude,longitude,decision
    " Hyla, sp. ",A,-5.25000001,30,Right
    "Hyla, sp.",A,-5.25,30,right
    "Hyla, sp.",A,-5.2500001,30,wrong
    "Hyla, sp.",B,-5.25,30,
    "Hyla, sp.",,-5.25,30,wrong
    "hyla, sp.",A,-5.25,30,wrong
    "Hyla, sp.",A,-5.25,-180,wrong
    ,A,1,2,wrong
    "Hyla, sp.",A,x,30,wrong

    """

  expected = """
    line,species,collection,latitude,longitude,decision,records
    2," Hyla, sp. ",A,-5.25000001,30,Right,2
    3,"Hyla, sp.",A,-5.25,30,right,2
    4,"Hyla, sp.",A,-5.2500001,30,wrong,0
    6,"Hyla, sp.",,-5.25,30,wrong,1
    7,"hyla, sp.",A,-5.25,30,wrong,0
    8,"Hyla, sp.",A,-5.25,-180,wrong,0
    9,,A,1,2,wrong,0
    10,"Hyla, sp.",A,x,30,wrong,0

    """

  check_review(archive, decided, "--min-records 10 -r decisions", CommandResult {
    stdout: expected,
  })
}

test "the decisions report needs a file of decisions" with scenarios {
  with_tool(() => {
    outcome = run_command("in -r decisions")
    expect outcome.exit_code == 2 and outcome.stdout == ""
    expect outcome.stderr.contains("--report decisions needs --decisions")
  })
}

test "a bad decision is refused by its file and line, with nothing printed" with scenarios {
  (rows, message) = each(
    ("Bufo,A,5,6,right\nBufo,A,5.0,6.00,wrong\n", "line 4: the decision contradicts line 3"),
    (
      "Mantella baroni,Field,147.6,-20.2,right\n",
      "line 3: a position off the globe or at 0, 0 can't be right",
    ),
  )

  decided = "{header},decision\nMantella baroni,Field,-12.5,49.2,right\n{rows}"
  expected = CommandResult { exit_code: 1, stderr: "specimens: decided.csv: {message}\n" }
  check_review(mantellas, decided, "", expected)
}

test "the decisions have to be in a file that can be read" with scenarios {
  with_tool(() => {
    expect run_command("in --decisions x")
      == CommandResult { exit_code: 2, stderr: "specimens: \"x\": no such file or folder\n" }
    piped = run_command("in --decisions -", input: "{header},decision\n")
    expect piped.exit_code == 2 and piped.stdout == ""
  })
}
