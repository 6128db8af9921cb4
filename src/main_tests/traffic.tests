// The pages that a series takes, and those that `--pages` says a command touched.
import server/scenarios { run_command }
import ../pages
import ../slots { Shelf }
import ./helpers { file, loud, prints, seven, touched, with_series }

test "zeros take no space" with scenarios {
  with_series(seven, () => {
    expect run_command("park status") == prints("readings 7\npages 11\nbytes 16472\n")
    expect run_command("park replace 0 --pages", input: "0\n".repeat(7))
      == touched("4 read, 0 written, 4 released")
    expect run_command("park status") == prints("readings 7\npages 0\nbytes 0\n")
    expect run_command("park read") == prints("0\n".repeat(7))
  })
}

test "a total reads the missing seconds' pages only to count them" with scenarios {
  with_series("401\nNA\n7\n", () => {
    (options, pages) = each(("--to 1", 4), ("--to 1 --count", 8), ("--count", 0))
    expect run_command("park total {options} --pages").stderr
      == "levels: pages: {pages} read, 0 written, 0 released\n"
  })
}

test "a series with nothing missing has no gaps, and reads no page to say so" with scenarios {
  with_series(each("", "0\n0\n", seven), () => {
    expect run_command("park gaps --pages") == touched("0 read, 0 written, 0 released")
  })
}

test "--pages counts a page that's moved into a released one's slot" with scenarios {
  with_series("200\n-200\n" + "0\n".repeat(254) + "200\n-200\n", () => {
    expect run_command("park replace 0 --pages", input: "0\n0\n")
      == touched("1 read, 0 written, 1 released, 1 moved")
    expect run_command("park read --from 255") == prints("0\n200\n-200\n")
  })
}

test "--pages doesn't count a page as released if it was never stored" with scenarios {
  with_series("", () => {
    expect run_command("park append --skip-to 1 --pages", input: "NA\n".repeat(255))
      == touched("0 read, 3 written, 0 released")
  })
}

// Each page of coefficients in the files, with the shelf and the slot that it's in.
fn stored_pages() -> Map<pages.Key, (pages.Page, Shelf, Int)> {
  var found = Map<pages.Key, (pages.Page, Shelf, Int)>()
  for shelf in Shelf.all {
    for number, stored in file(shelf.file_name).chunks(shelf.slot_size()).list() {
      slot = slots.decode(stored, shelf) else panic("the series isn't damaged")
      if pages.is_coefficient_key(slot.key) { found[slot.key] = (slot.page, shelf, number) }
    }
  }

  found
}

// Stretches start and end at or beside the edges of pages, since that's where pages come and go.
data Stretch { page: u8, pages: u8, early: Bool, late: Bool }

table Pattern | lines: Str {
  zeros       | "0\n0\n"
  missing     | "NA\nNA\n"
  patchy      | "NA\n1\n"
  quiet       | "1\n-1\n"
  loud        | "200\n-200\n"
  louder      | "70000\n-70000\n"
}

type Step = replace(Stretch, Pattern) | skip(Stretch, Pattern) | erase(Stretch) | adjust(Stretch)
type Steps = List<Step> where it.size <= 8

// The command line and its input, for a series of this length.
fn Step.command(self, length: Int) -> (Text, Text) {
  (stretch, pattern) = match self {
    :replace(stretch, pattern) | :skip(stretch, pattern) => (stretch, pattern)
    :erase(stretch) | :adjust(stretch) => (stretch, Pattern.zeros)
  }

  offset = Int(stretch.page) % 8 * 256 + if stretch.late { 1 } else { 0 }
  end = (Int(stretch.page) % 8 + Int(stretch.pages) % 4 + 1) * 256
    - if stretch.early { 1 } else { 0 }
  input = pattern.lines.repeat(512).lines()[..end - offset].map(line => "{line}\n").join("")
  match self {
    :replace(_, _) => ("replace {offset}", input)
    :skip(_, _) => ("append --skip-to {length.round_up(256) + offset}", input)
    :erase(_) => ("erase {offset} {end}", "")
    :adjust(_) => ("adjust {offset} {end} 300", "")
  }
}

test "--pages says just what a change did to the pages in the files" (steps: Steps) with scenarios {
  with_series("200\n-200\n".repeat(11 * 128), () => {
    for step in steps {
      length = run_command("park status").stdout.words().get(1)?.to_int() else panic("a length")
      (command, input) = step.command(length)
      before = stored_pages()
      outcome = run_command("park {command} --pages", input: input)
      after = stored_pages()

      written = after.count((key, now) => before.get(key)?.0 != now.0)
      released = before.count((key, _) => not after.has(key))
      moved =
        after.count((key, now) => before.get(key) is some(was) and was.0 == now.0 and was != now)
      ending = if moved == 0 { "" } else { ", {moved} moved" }
      expect outcome.stderr.ends_with(" read, {written} written, {released} released{ending}\n")
    }
  })
}
