// What each report says.
import random
import server/scenarios { CommandResult, read_file, run_command, write_file }
import ../helpers { at, dealt, disk, header, heap, lines, plot }
import ../ledger { Report }
import ../made_up
import ../main { with_tool }
import ../plain
import ../survey { Rules }
import ./archives { careless, small }

const example: [u8] = embed "../../examples/frogs.csv"

fn check_against_plain(input: Str, rules: Rules) {
  for report, rows in plain.reports(input, rules) {
    options = "-r {report} --gap {rules.gap_km} --min-records {rules.min_records}"
    expect run_command(options, input: input).stdout.cut('\n').1 == rows
  }
}

test "every record is listed once with its verdict, and the file is left alone" with scenarios {
  with_tool(() => {
    expected = """
      line,id,species,collection,latitude,longitude,status,reason
      2,a,frog,Paris,-18.90,47.5,accepted,
      3,b,frog,Paris,-19.1,47.5,accepted,
      4,c,frog,Kew,-19,47.7,accepted,
      5,d,frog,Kew,19.0,47.60,questioned,outside every population
      6,e,frog,Kew,51.5,-0.1,questioned,outside every population
      7,f,"toad, common",Kew,51.5,-0.1,unassessed,no established population
      8,g,frog,Paris,,,unassessed,missing coordinate

      """

    expect run_command("in --min-records 3 -r records") == CommandResult { stdout: expected }
    expect run_command("--min-records 3 -r records", input: small)
      == CommandResult { stdout: expected }
    expect read_file("in") == small
  })
}

test "the repairs, species and populations reports agree with the records report" with scenarios {
  with_tool(() => {
    expect run_command("in --min-records 3 -r repairs").stdout == """
      line,id,species,collection,latitude,longitude,mistake,proposed_latitude,proposed_longitude,population,km_from_middle
      5,d,frog,Kew,19.0,47.60,latitude_minus,-19,47.6,1,4

      """

    expect run_command("in --min-records 3 -r species").stdout == """
      species,records,accepted,questioned,unassessed,populations
      frog,6,3,2,1,1
      "toad, common",1,0,0,1,0

      """

    expect run_command("in --min-records 3 -r populations").stdout == """
      species,population,records,collections,latitude,longitude,spread_km,radius_km
      frog,1,3,2,-19.000,47.567,13,14

      """
  })
}

test "a collection is highlighted when it repeats the same mistake" with scenarios {
  with_tool(() => {
    expect run_command("-r collections", input: careless()).stdout == """
      collection,records,accepted,questioned,unassessed,latitude_minus,longitude_minus,swapped,both_minus,swapped_latitude_minus,swapped_longitude_minus,swapped_both_minus,recurring
      Paris,40,40,0,0,0,0,0,0,0,0,0,
      Kew,3,0,3,0,3,0,0,0,0,0,0,latitude_minus
      Oslo,3,0,3,0,1,0,2,0,0,0,0,

      """

    expect run_command("-r collections --min-repeats 2", input: careless()).stdout
      .ends_with("Oslo,3,0,3,0,1,0,2,0,0,0,0,swapped\n")
  })
}

test "--min-percent is a share of a collection's assessed records" with scenarios {
  input = "{header}\n"
    + heap("Rana", 8, "A", -20.0, 47.0)
    + heap("Rana", 9, "B", -20.0, 47.0)
    + heap("Rana", 4, "C", -20.0, 47.0)
    + heap("Rana", 2, "A", 20.0, 47.0)
    + heap("Rana", 2, "B", 47.0, -20.0)
    + heap("Rana", 1, "C", 20.0, 47.0)
    + "Rana,A,,\n".repeat(3)
  with_tool(() => {
    expect run_command("-r collections --min-repeats 2 --min-percent 20", input: input).stdout
      == """
        collection,records,accepted,questioned,unassessed,latitude_minus,longitude_minus,swapped,both_minus,swapped_latitude_minus,swapped_longitude_minus,swapped_both_minus,recurring
        A,13,8,2,3,2,0,0,0,0,0,0,latitude_minus
        B,11,9,2,0,0,0,2,0,0,0,0,
        C,5,4,1,0,1,0,0,0,0,0,0,

        """
  })
}

test "the summary has the totals, recurring mistakes, populations and repairs" with scenarios {
  with_tool(() => {
    expect run_command("", input: careless()).stdout == """
      46  records
      40  accepted
       6  questioned, 6 with a proposed repair
       0  unassessed

      Recurring mistakes
      collection  mistake                       records   share
      Kew         latitude lost its minus sign        3  100.0%

      Populations
      species  records  collections  latitude  longitude  spread km  radius km
      frog          20            1   -18.953     47.020        141        195
      gecko         20            1   -16.953   -179.980        141        195

      Proposed repairs
      line  species  collection  typed       proposed     mistake
        22  frog     Kew         19, 47      -19, 47      latitude lost its minus sign
        23  frog     Kew         19.5, 47    -19.5, 47    latitude lost its minus sign
        24  frog     Oslo        19, 47.5    -19, 47.5    latitude lost its minus sign
        25  frog     Oslo        47, -19     -19, 47      coordinates swapped
        26  frog     Oslo        47.5, -19   -19, 47.5    coordinates swapped
        47  gecko    Kew         17, -179.5  -17, -179.5  latitude lost its minus sign

      """
  })
}

test "the summary names each mistake rightly" with scenarios {
  slips = [
    at(30.1, -60.2),
    at(-30.1, 60.2),
    at(-60.2, -30.1),
    at(30.1, 60.2),
    at(-60.2, 30.1),
    at(60.2, -30.1),
    at(60.2, 30.1),
  ]
  input = "{header}\n"
    + dealt("Pampas frog", "ABC", plot(-30.0, -60.0, 12))
    + dealt("Pampas frog", "TUVWXYZ", slips)
  with_tool(() => {
    expect run_command("", input: input).stdout == """
      19  records
      12  accepted
       7  questioned, 7 with a proposed repair
       0  unassessed

      Recurring mistakes: none

      Populations
      species      records  collections  latitude  longitude  spread km  radius km
      Pampas frog       12            3   -30.100    -60.150         14         18

      Proposed repairs
      line  species      collection  typed         proposed      mistake
        14  Pampas frog  T           30.1, -60.2   -30.1, -60.2  latitude lost its minus sign
        15  Pampas frog  U           -30.1, 60.2   -30.1, -60.2  longitude lost its minus sign
        16  Pampas frog  V           -60.2, -30.1  -30.1, -60.2  coordinates swapped
        17  Pampas frog  W           30.1, 60.2    -30.1, -60.2  both minus signs lost
        18  Pampas frog  X           -60.2, 30.1   -30.1, -60.2  swapped, and latitude lost its minus sign
        19  Pampas frog  Y           60.2, -30.1   -30.1, -60.2  swapped, and longitude lost its minus sign
        20  Pampas frog  Z           60.2, 30.1    -30.1, -60.2  swapped, and both minus signs lost

      """
  })
}

test "the summary says what it leaves out, and is safe for a terminal" with scenarios {
  with_tool(() => {
    input = careless()
      + lines("gecko", "\u{1b}[2J", disk(-17.0, 180.0, 200.0, 60))
      + lines("gecko", "\u{1b}[2J", disk(17.0, 180.0, 50.0, 16))
    printed = run_command("", input: input).stdout

    // Of the 22 records, the 8 just west of the date line have two repairs each.
    expect printed.ends_with("and 10 more, in --report repairs\n") and not printed.has('\u{1b}')
  })
}

test "the summary shows the first 20 populations, and counts the rest" with scenarios {
  input = "{header}\n"
    + List
      .filled_by(22, i => heap("Frog {(i + 1).zero_pad(2)}", 2, "AB", -20.0, F64(41 + i)))
      .join("")
  shown = List.filled_by(20, i => {
    "Frog {(i + 1).zero_pad(2)}        2            2   -20.000     {41 + i}.000          0         10"
  })

  with_tool(() => {
    expect run_command("--min-records 2", input: input).stdout == """
      44  records
      44  accepted
       0  questioned, 0 with a proposed repair
       0  unassessed

      Recurring mistakes: none

      Populations
      species  records  collections  latitude  longitude  spread km  radius km
      {shown.join("\n")}
      and 2 more, in --report populations

      Proposed repairs: none

      """
  })
}

test "--gap decides which records are one population, across the date line too" with scenarios {
  input = "{header}\n"
    + heap("Near", 10, "AB", -20.0, 47.0)
    + heap("Near", 10, "CDE", -20.5, 47.0)
    + heap("Apart", 10, "AB", -20.0, 47.0)
    + heap("Apart", 10, "CDE", -21.5, 47.0)
    + heap("Date line", 10, "AB", -17.0, 179.9)
    + heap("Date line", 10, "CDE", -17.0, -179.7)
  with_tool(() => {
    expect run_command("--gap 100 -r populations", input: input).stdout == """
      species,population,records,collections,latitude,longitude,spread_km,radius_km
      Near,1,20,5,-20.250,47.000,28,28
      Apart,1,10,3,-21.500,47.000,0,10
      Apart,2,10,2,-20.000,47.000,0,10
      Date line,1,20,5,-17.000,-179.900,21,21

      """
  })
}

test "a record with two repairs has a row for each, simplest mistake first" with scenarios {
  input = "{header}\n"
    + heap("Bufo", 12, "ABC", 30.0, -10.0)
    + heap("Bufo", 10, "AB", -10.0, 31.0)
    + heap("Bufo", 10, "AB", -10.0, 29.0)
    + "Bufo,X,10,30\n"
  with_tool(() => {
    expect run_command("-r repairs", input: input).stdout == """
      line,id,species,collection,latitude,longitude,mistake,proposed_latitude,proposed_longitude,population,km_from_middle
      34,,Bufo,X,10,30,latitude_minus,-10,30,2,0
      34,,Bufo,X,10,30,swapped_longitude_minus,30,-10,1,0

      """
  })
}

test "a repair names the lowest-numbered population that holds it" with scenarios {
  country = [
    at(-16.3, 53.0),
    at(-16.74, 54.71),
    at(-18.09, 55.88),
    at(-19.89, 56.0),
    at(-21.46, 54.93),
    at(-22.15, 53.01),
    at(-21.61, 50.96),
    at(-20.0, 49.63),
    at(-17.92, 49.58),
    at(-16.16, 50.85),
  ]
  input = "{header}\n"
    + dealt("Station frog", "ABC", plot(-19.0, 53.0, 15, step: (0.01, 0.01)))
    + lines("Station frog", "D", country)
    + "Station frog,X,19.02,52.97\n"
  with_tool(() => {
    expect run_command("-r repairs", input: input).stdout.cut('\n').1
      == "27,,Station frog,X,19.02,52.97,latitude_minus,-19.02,52.97,1,2\n"
  })
}

test "a middle that rounds to zero has no minus sign" with scenarios {
  input = "{header}\n"
    + "Equator toad,A,-0.0002,32.5\n".repeat(10)
    + "Greenwich newt,A,51.4779,-0.0003\n".repeat(10)
    + "Just west,A,51.4779,-0.0012\n".repeat(10)
  with_tool(() => {
    expect run_command("-r populations", input: input).stdout == """
      species,population,records,collections,latitude,longitude,spread_km,radius_km
      Equator toad,1,10,1,0.000,32.500,0,10
      Greenwich newt,1,10,1,51.478,0.000,0,10
      Just west,1,10,1,51.478,-0.001,0,10

      """

    printed = run_command("", input: input).stdout
    expect printed.count(" 0.000 ") == 2 and printed.count(" -0.001 ") == 1
  })
}

test "an archive with no records has an empty report" with scenarios {
  with_tool(() => {
    expect run_command("", input: header).stdout.ends_with("Proposed repairs: none\n")
    write_file("decided", "{header},decision")
    for report in Report.all {
      (command, input) = ("-r {report.name}", "{header}\n\n")
      expect run_command(command, input: input).exit_code
        == if report is :decisions { 2 } else { 0 }
      expect run_command("{command} --decisions decided", input: input).exit_code == 0
    }
  })
}

test "the reports match the plain version's on the example" with scenarios {
  with_tool(() => check_against_plain(example.utf8_lossy(), Rules { gap_km: each(50, 500, 5000) }))
}

test "the reports match the plain version's on generated archives" (
  seed: u32,
  is_near: Bool,
  min_records: u8,
) with scenarios {
  var rng = random.new(seed)
  input = made_up.archive(edit rng, 80)
  rules = Rules { gap_km: if is_near { 60 } else { 500 }, min_records: 2 + min_records % 10 }
  with_tool(() => check_against_plain(input, rules))
}
