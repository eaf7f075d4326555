// The archives and decisions that tests of several subjects use.
import ../helpers { at, disk, header, lines }

// Three good records of a frog in Madagascar, and one of each other kind.
pub const small = """
  id,species,collection,latitude,longitude
  a,frog,Paris,-18.90,47.5
  b,frog,Paris,-19.1,47.5
  c,frog,Kew,-19,47.7
  d,frog,Kew,19.0,47.60
  e,frog,Kew,51.5,-0.1
  f,"toad, common",Kew,51.5,-0.1
  g,frog,Paris,,

  """

pub const frog_decisions = """
  species,collection,latitude,longitude,decision
  Mantella baroni,Field,-19.7,47.2,wrong
  Rhinella marina,Harbor,5.4,-57.3,right

  """

// Kew dropped three minus signs, in two species. Oslo made three mistakes, but not the same one.
pub fn careless() -> Text {
  "{header}\n"
    + lines("frog", "Paris", disk(-19.0, 47.0, 200.0, 20))
    + lines("frog", "Kew", [at(19.0, 47.0), at(19.5, 47.0)])
    + lines("frog", "Oslo", [at(19.0, 47.5), at(47.0, -19.0), at(47.5, -19.0)])
    + lines("gecko", "Paris", disk(-17.0, 180.0, 200.0, 20))
    + lines("gecko", "Kew", [at(17.0, -179.5)])
}

// Each changes the start of a file as well as its end, so a mix of the two has neither's report.
pub table Rewrite | species: Str | ending: Str {
  same_size       | "toad"       | "gecko,Kew,18,-179.5\n"
  longer          | "toads"      | "gecko,Kew,17,-179.5\ngecko,Kew,16,179\n"
  shorter         | "to"         | ""
}

pub fn rewritten(rewrite: Rewrite) -> Text {
  careless().trim_suffix("gecko,Kew,17,-179.5\n").replace("frog", rewrite.species) + rewrite.ending
}

// There's no tab, since one on the first line would make the file tab-separated.
pub table Scrap   | text: Str {
  word            | "notes"
  comma           | ","
  quote           | "\"\""
  line_feed       | "\n"
  carriage_return | "\r"
  row             | "\r\nfrog,A,1,2\r\n"
}

pub fn quoted_heading(scraps: [Scrap]) -> Text { "\"{scraps.map(scrap => scrap.text).join("")}\"" }

// Returns an archive that's its own file of decisions, with two more columns that have this
// heading. The rows come after some blank lines.
pub fn with_heading(heading: Str, blank_lines: Size, ending: Str) -> Text {
  "{heading},{header},decision,{heading}{ending.repeat(1 + blank_lines)}"
    + "x,frog,A,-19,47,,x{ending}".repeat(10)
    + "x,frog,B,19,47,wrong,x{ending}"
}
