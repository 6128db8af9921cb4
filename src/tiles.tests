import system { FakeDisk }
import ./volume

with Fs, Disk, FileInfo, FileControl = FakeDisk.new()

// Each tier has two of these in one page, and all but the top have a third in another.
const middles: List<Int> = [
  1,
  255,
  257,
  1 << 8,
  255 << 8,
  257 << 8,
  1 << 16,
  255 << 16,
  257 << 16,
  1 << 24,
  255 << 24,
]

// A pick is one of those in one of the layers.
type Pick = Int where 0 <= it < 22
type Level = Int where 1 <= it <= 32
type Step = get(Pick) | set(Pick, Int) | clear(Pick) | look(Pick, Level) | flush | reopen

fn layer_at(pick: Pick) -> Layer { Layer.all[pick % 2] }

fn span_at(pick: Pick) -> Span {
  Span { start: middles[pick / 2] - 1, end: middles[pick / 2] + 1 }
}

fn open_tiles() -> Tiles { Tiles(PageStore(volume.open("park", :to_write))) }

// The claims assume that the store gives back what it was given. This tries them on the real one.
test "differences read back, in whatever order their pages are opened" (steps: List<Step>) {
  volume.create("park")
  var tiles = open_tiles(), model = List.filled(2 * middles.size, 0)
  for step in steps + [Step.reopen] {
    match step {
      :get(pick) => expect tiles.get(layer_at(pick), span_at(pick)) == model[pick]
      :set(pick, difference) => {
        tiles.set(layer_at(pick), span_at(pick), difference)
        model[pick] = difference
      }
      :clear(pick) => {
        tiles.set(layer_at(pick), span_at(pick), 0)
        model[pick] = 0
      }
      :look(pick, level) => {
        start = middles[pick / 2] >> level << level
        span = Span { start, end: start + (1 << level) }
        may_have_detail = tiles.may_have_detail(layer_at(pick), span)
        for other, difference in model {
          if layer_at(other) == layer_at(pick) and span.start < middles[other / 2] < span.end {
            expect may_have_detail or difference == 0
          }
        }
      }
      :flush => tiles.flush()
      :reopen => {
        tiles.flush()
        expect tiles.store.volume.commit() == :on_shelves
        _ = take tiles
        tiles = open_tiles()
      }
    }
  }

  for pick, difference in model {
    expect tiles.get(layer_at(pick), span_at(pick)) == difference
  }

  tiles.store.verify(haar.max_length)
}

test "detail is found under any span, whether its page is open, put back or stored" {
  volume.create("park")
  var tiles = open_tiles()
  (layer, other_layer) = each((Layer.readings, Layer.missing), (Layer.missing, Layer.readings))
  tiles.set(layer, Span { start: 0, end: 2 }, 5)
  stage = each(0..3)
  if stage > 0 {
    _ = tiles.get(layer, Span { start: 1 << 31, end: (1 << 31) + 2 })
  }

  if stage > 1 {
    tiles.flush()
    expect tiles.store.volume.commit() == :on_shelves
    _ = take tiles
    tiles = open_tiles()
  }

  // A place that has been looked into may be taken to have detail, so these go from the top down.
  for level in reverse 1..33 {
    expect tiles.may_have_detail(layer, Span { start: 0, end: 1 << level })
    expect not tiles.may_have_detail(other_layer, Span { start: 0, end: 1 << level })
  }

  for seconds in [1 << 24, 1 << 16, 1 << 8] {
    expect not tiles.may_have_detail(layer, Span { start: seconds, end: 2 * seconds })
  }

  expect tiles.store.traffic().read == 0
}
