// The engine's front: a series of readings in a folder, to query or to change.
import ./changes { Amount, OutOfRange, Recording }
import ./damage { Damage }
import ./folders { Access }
import ./gaps
import ./haar { Differences, Layer, Second, Span, Summary }
import ./page_store { PageStore, Space }
import ./queries { Row, Width }
import ./tiles { Tiles }
import ./traffic { Traffic }
import ./volume { Committed, Volume }

pub type Change =
  | write(Target, Recording)
  | erase(start: Second, end: Second)
  | adjust(start: Second, end: Second, amount: Amount)

// Where new readings go. For an append, the series may have to end at an expected second.
pub type Target =
  | the_end(expected: Second?)
  | skip_to(expected: Second?, start: Second)  // The seconds before `start` become missing.
  | stretch(start: Second)                     // These replace old readings.

pub type Refusal = past_the_end(length: Int) | ends_elsewhere(length: Int) | backwards | too_long

pub fn Refusal.message(self) -> Text {
  match self {
    :past_the_end(length) => "that goes past the end of the series, which is at second {length}"
    :ends_elsewhere(length) => "the series ends at second {length}, not where it was expected to"
    :backwards => "the range ends before it starts"
    :too_long => "a series can't have more than {haar.max_length} readings"
  }
}

pub type Series { tiles: Tiles }

pub fn open(folder: Path, access: Access) -> Series {
  store = PageStore(volume.open(folder, access))

  // A commit cuts each file at its last slot. Under the wrong head, that would destroy what may be
  // the only copies of the later pages, so no change may start. A query harms nothing.
  if access is :to_write { store.check_leftovers(store.volume.summary().length) }
  Series { tiles: Tiles(store) }
}

fn Series.summary(self) -> Summary { @tiles.store.volume.summary() }

pub fn Series.length(self) -> Second { @summary().length }

pub fn Series.traffic(self) -> Traffic { @tiles.store.traffic() }

pub fn Series.space(self) -> Space { @tiles.store.space() }

fn Series.check_range(self, start: Second, end: Second) {
  if max(start, end) > @length() { fail Refusal.past_the_end(@length()) }
  if start > end { fail Refusal.backwards }
}

pub fn Series.total(edit self, start: Second, end: Second, layer: Layer = :readings) -> Int {
  // A range within the series is answered by `queries.total`, and nothing else reads a page.
  claim before queries.total(asked, summary, from, to) {
    asked == layer and summary == (old self).summary() and from == start and to == end
  }

  claim if succeeds { last queries.total returned total and total == result }
  claim (fails Refusal) == not (start <= end <= (old self).length())
  claim never uses PageStore.get except [queries.total]

  @check_range(start, end)
  summary = @summary()
  with Differences = edit @tiles { queries.total(layer, summary, start, end) }
}

// The number of recorded seconds in a range.
pub fn Series.count(edit self, start: Second, end: Second) -> Int {
  claim before Series.total(_, from, to, layer) {
    from == start and to == end and layer == :missing
  }

  claim if succeeds {
    last Series.total returned missing and result == end - start - missing
  }

  end - start - @total(start, end, :missing)
}

// Cuts a range into rows of `width` seconds, of which the last may be shorter.
pub fn Series.each_row<E>(
  edit self,
  start: Second,
  end: Second,
  width: Width,
  visit: fn(Row) fails E,
) {
  // A range within the series is answered by `queries.each_row`, and nothing else reads a page.
  claim before queries.each_row(summary, from, to, seconds, _) {
    summary == (old self).summary() and from == start and to == end and seconds == width
  }

  claim queries.each_row.calls.size <= 1
  claim if succeeds { queries.each_row returned _ }
  claim (fails Refusal) == not (start <= end <= (old self).length())
  claim never uses PageStore.get except [queries.each_row]

  @check_range(start, end)
  summary = @summary()
  with Differences = edit @tiles { queries.each_row(summary, start, end, width, visit) }
}

// Gives each run of missing seconds in a range.
pub fn Series.each_gap<E>(edit self, start: Second, end: Second, visit: fn(Span) fails E) {
  // A range within the series is answered by `gaps.each_gap`, and nothing else reads a page.
  claim before gaps.each_gap(summary, from, to, _) {
    summary == (old self).summary() and from == start and to == end
  }

  claim gaps.each_gap.calls.size <= 1
  claim if succeeds { gaps.each_gap returned _ }
  claim (fails Refusal) == not (start <= end <= (old self).length())
  claim never uses PageStore.get except [gaps.each_gap]

  @check_range(start, end)
  summary = @summary()
  with Differences = edit @tiles { gaps.each_gap(summary, start, end, visit) }
}

// Fails if any page is damaged, or if the zoom levels don't fit together.
pub fn Series.verify(edit self) {
  summary = @summary()
  with Differences = edit @tiles {
    haar.check_levels(summary)
    for layer in Layer.all { haar.check_end(layer, summary) }
  }

  @tiles.store.verify(@length())
}

// Makes a change, in one commit. If that fails, open the series again to use it.
pub fn Series.apply(edit self, take change: Change) -> Committed {
  // One that's refused changes nothing, however far it had got.
  claim if fails Refusal or fails OutOfRange { Volume.commit never called }

  // An erasure or an adjustment is refused for its range just if that isn't within the series.
  claim if change is :erase(start, end) | :adjust(start, end, _) {
    (fails Refusal) == not (start <= end <= (old self).length())
  }

  // This change is drafted once, on the series as it was, and nothing else is changed.
  claim before Series.draft(drafted, given) {
    drafted.summary() == (old self).summary() and given == change
  }

  claim Series.draft.calls.size <= 1
  claim never uses Tiles.set except [Series.draft]

  // There's one commit, and it has every zoom level: all the pages, and the summary above them.
  claim before Volume.commit(committed) {
    last Series.draft returned draft
      and committed.summary() == draft.summary
      and after Series.draft returned _ { Tiles.flush returned _ }
  }

  claim Volume.commit.calls.size <= 1
  claim if succeeds { last Volume.commit returned outcome and outcome == result }

  // This uses up any recording, so that a large commit can have its memory.
  draft = @draft(change)

  // The last reading is what's left of the total, so it's right only if nothing lies past the end.
  // If the change wrote that second, the pages that show this are open already.
  if draft.has_written_last_second() {
    with Differences = edit @tiles { haar.check_end(:readings, draft.summary) }
  }

  @tiles.flush()
  @tiles.store.volume.set_summary(draft.summary)
  @tiles.store.volume.commit()
}

// A change that's been made in memory: the new summary, and the seconds from `start` up to `end`
// that it wrote.
data Draft { summary: Summary, start: Second, end: Second }

fn Draft.has_written_last_second(self) -> Bool { @start < @end and @end == @summary.length }

fn Series.draft(edit self, take change: Change) -> Draft {
  // The draft is that of the change's own kind, with its own arguments.
  claim before Series.write(drafted, target, recording) {
    drafted.summary() == (old self).summary() and change == :write(target, recording)
  }

  claim before Series.erase(drafted, start, end) {
    drafted.summary() == (old self).summary() and change == :erase(start, end)
  }

  claim before Series.adjust(drafted, start, end, amount) {
    drafted.summary() == (old self).summary() and change == :adjust(start, end, amount)
  }

  claim Series.write.calls.size + Series.erase.calls.size + Series.adjust.calls.size == 1
  claim never uses Tiles.set except [Series.write, Series.erase, Series.adjust]
  claim if succeeds {
    match change {
      :write(_, _) => last Series.write returned draft and draft == result
      :erase(_, _) => last Series.erase returned draft and draft == result
      :adjust(_, _, _) => last Series.adjust returned draft and draft == result
    }
  }

  match take change {
    :write(target, recording) => @write(target, recording)
    :erase(start, end) => @erase(start, end)
    :adjust(start, end, amount) => @adjust(start, end, amount)
  }
}

fn Series.write(edit self, target: Target, recording: Recording) -> Draft {
  // No reading is erased. Just the seconds that are skipped become missing.
  claim before changes.erase(summary, from, to) {
    summary == (old self).summary()
      and from == summary.length
      and target is :skip_to(_, start)
      and to == start
      and changes.record never called
  }

  // The transform is given the series' own summary, the target's second and this recording.
  claim before changes.record(summary, start, given) {
    given == recording and match target {
      :the_end(_) => summary == (old self).summary() and start == summary.length
      :skip_to(_, second) =>
        start == second and last changes.erase returned skipped and summary == skipped
      :stretch(second) => summary == (old self).summary() and start == second
    }
  }

  claim changes.erase.calls.size <= 1 and changes.record.calls.size <= 1
  claim never uses Tiles.set except [changes.erase, changes.record]
  claim if succeeds {
    last changes.record returned summary and result.summary == summary
  }

  start = @find_start(target, recording.size())
  before = if target is :skip_to(_, _) { @skip_to(start) } else { @summary() }
  summary = with Differences = edit @tiles { changes.record(before, start, recording) }

  // The seconds that were skipped have been written too.
  Draft { summary, start: min(start, @length()), end: start + recording.size() }
}

// Makes the seconds from the series' end up to `start` missing, and returns the new summary.
fn Series.skip_to(edit self, start: Second) -> Summary {
  before = @summary()
  with Differences = edit @tiles { changes.erase(before, before.length, start) }
}

fn Series.find_start(self, target: Target, count: Size) -> Second {
  start_of(target, count, @length()) catch refusal {
    // Someone who's retrying an append takes this to mean that their first try was saved, so a
    // power cut mustn't undo that one any more.
    if refusal is :ends_elsewhere(_) { @tiles.store.volume.sync_head() }
    fail refusal
  }
}

// Returns the second at which `count` new readings start, in a series of this length.
fn start_of(target: Target, count: Size, length: Second) -> Second {
  // An append never covers an old reading, and a correction never lengthens the series.
  claim if succeeds and target is :the_end(_) { result == length }
  claim if succeeds and target is :skip_to(_, start) { result == start and start >= length }
  claim if succeeds and target is :stretch(start) { result == start and start + count <= length }

  // Nothing else is refused, and a retry of an append that was made always is.
  claim succeeds == match target {
    :the_end(expected) => (expected else length) == length and length + count <= 1 << 32
    :skip_to(expected, start) =>
      (expected else length) == length and length <= start and start + count <= 1 << 32
    :stretch(start) => start + count <= length
  }

  match target {
    :the_end(expected) => start_of_append(expected, length, count, length)
    :skip_to(expected, start) => start_of_append(expected, start, count, length)
    :stretch(start) => {
      if start + count > length { fail Refusal.past_the_end(length) }
      start
    }
  }
}

fn start_of_append(expected: Second?, start: Second, count: Size, length: Second) -> Second {
  if (expected else length) != length or length > start { fail Refusal.ends_elsewhere(length) }
  if start + count > haar.max_length { fail Refusal.too_long }
  start
}

fn Series.erase(edit self, start: Second, end: Second) -> Draft {
  // A range within the series is erased, and nothing else is changed.
  claim before changes.erase(summary, from, to) {
    summary == (old self).summary() and from == start and to == end
  }

  claim changes.erase.calls.size <= 1
  claim (fails Refusal) == not (start <= end <= (old self).length())
  claim never uses Tiles.set except [changes.erase]
  claim if succeeds {
    last changes.erase returned summary and result.summary == summary
  }

  @check_range(start, end)
  before = @summary()
  summary = with Differences = edit @tiles { changes.erase(before, start, end) }
  Draft { summary, start, end }
}

fn Series.adjust(edit self, start: Second, end: Second, amount: Amount) -> Draft {
  // A range within the series is adjusted once, and nothing else is changed.
  claim before changes.adjust(summary, from, to, by) {
    summary == (old self).summary() and from == start and to == end and by == amount
  }

  claim changes.adjust.calls.size <= 1
  claim (fails Refusal) == not (start <= end <= (old self).length())
  claim never uses Tiles.set except [changes.adjust]
  claim if succeeds {
    last changes.adjust returned summary and result.summary == summary
  }

  @check_range(start, end)
  before = @summary()
  summary = with Differences = edit @tiles { changes.adjust(before, start, end, amount) }

  // An amount of 0 writes no second, and so opens no page.
  Draft { summary, start, end: if amount == 0 { start } else { end } }
}
