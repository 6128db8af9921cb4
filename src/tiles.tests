import system { FakeDisk }
import ./volume

with Fs, Disk, FileInfo, FileControl = FakeDisk.new()

// Each tier has two of these in one page, and all but the top have a third in another.
const middles: List<Int> = [
  1,
  255,
  257,
  1 << 8,
  255 << 8,
  257 << 8,
  1 << 16,
  255 << 16,
  257 << 16,
  1 << 24,
  255 << 24,
]

// A pick is one of those in one of the layers.
type Pick = Int where 0 <= it < 22
type Step = get(Pick) | set(Pick, Int) | clear(Pick) | flush | reopen

fn layer_at(pick: Pick) -> Layer { Layer.all[pick % 2] }

fn span_at(pick: Pick) -> Span {
  Span { start: middles[pick / 2] - 1, end: middles[pick / 2] + 1 }
}

fn open_tiles() -> Tiles { Tiles(PageStore(volume.open("park", :to_write))) }

// The claims assume that the store gives back what it was given. This tries them on the real one.
test "differences read back, in whatever order their pages are opened" (steps: List<Step>) {
  volume.create("park")
  var tiles = open_tiles(), model = List.filled(2 * middles.size, 0)
  for step in steps + [Step.reopen] {
    match step {
      :get(pick) => expect tiles.get(layer_at(pick), span_at(pick)) == model[pick]
      :set(pick, difference) => {
        tiles.set(layer_at(pick), span_at(pick), difference)
        model[pick] = difference
      }
      :clear(pick) => {
        tiles.set(layer_at(pick), span_at(pick), 0)
        model[pick] = 0
      }
      :flush => tiles.flush()
      :reopen => {
        tiles.flush()
        expect tiles.store.volume.commit() == :on_shelves
        _ = take tiles
        tiles = open_tiles()
      }
    }
  }

  for pick, difference in model {
    expect tiles.get(layer_at(pick), span_at(pick)) == difference
  }

  tiles.store.verify()
}
