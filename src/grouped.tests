import cores
import random
import ./page { Lines }
import ./records { Records, nowhere }
import ./span { Span }

// Returns a sample of one record, from the start of this page.
fn edge(name: Str, number: Int) -> Sample {
  var records = Records {}, sample = Sample.new()
  records.push(:typed, nowhere, 0)
  page = Page { number: u32(number), records: 1, lines: Lines.new(), origin: :not_needed }
  sample.restart(name)
  sample.add(page, records, Span { start: 0, end: 1 })
  sample
}

fn pages_of(sample: Sample) -> Text {
  pages = List.filled_by(sample.records.size(), record => sample.id(record).page)
  "{sample.name.utf8_lossy()} {pages}"
}

test "edges are joined in order, whichever core gets there first" (seed: u8) {
  pieces: List<List<Str>> = [["a", "b"], ["b"], [], ["b", "c"], ["d"], ["d", "e"]]
  var order = List.filled_by(pieces.size, number => number), rng = random.new(seed)
  rng.shuffle(edit order)
  with Seams = Stitcher.new() {
    whole = cores.map(order, number => {
      Seams.sew(u32(number), number == 5, pieces[number].map(name => edge(name, number)), [])
        .map(pages_of)
    })

    expect whole.flatten().sorted() == ["a [0]", "b [0, 1, 3]", "c [3]", "d [4, 5]", "e [5]"]
  }
}

test "a species that comes back is noticed" {
  var stitcher = Stitcher.new()
  _ = stitcher.sew(0, false, [edge("a", 0), edge("c", 0)], [fingerprint("b")])
  match each(0..3) {
    0 => expect stitcher.sew(1, false, [edge("b", 1)], []) fails Scattered {}
    1 => expect stitcher.sew(1, false, [edge("c", 1), edge("c", 1)], []) fails Scattered {}
    else => expect stitcher.sew(2, false, [], [fingerprint("a")]) fails Scattered {}
  }
}
