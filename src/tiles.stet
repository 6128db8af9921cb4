// Gives the transform its differences, out of pages.
//
// The transform goes through time in order, so holding one page of each tier open is enough for a
// query or a correction to read and write each page just once.
import ./haar { Differences, Span }
import ./page_store { PageStore }
import ./pages { Key, Page, Place, Tier }

data OpenPage { key: Key? = none, page: Page = pages.zero_page, is_changed: Bool = false }

pub type Tiles { pub store: PageStore, by_tier: List<OpenPage> }

pub fn Tiles.new(take store: PageStore) -> Tiles {
  Tiles { store, by_tier: List.filled(Tier.all.size, OpenPage {}) }
}

pub Tiles is Differences {
  fn get(edit self, span: Span) -> Int {
    place = pages.place_of(span.middle())
    @open(place)
    @by_tier[Int(place.tier)].page[place.position]
  }

  fn set(edit self, span: Span, difference: Int) {
    place = pages.place_of(span.middle())
    @open(place)
    edit open = @by_tier[Int(place.tier)]
    if open.page[place.position] != difference {
      open.page[place.position] = difference
      open.is_changed = true
    }
  }
}

fn Tiles.open(edit self, place: Place) {
  if @by_tier[Int(place.tier)].key == place.key { return }
  @flush_tier(place.tier)
  @by_tier[Int(place.tier)] = OpenPage { key: place.key, page: @store.get(place.key) }
}

// Puts the open pages that have changed back in the store.
pub fn Tiles.flush(edit self) {
  for tier in Tier.all { @flush_tier(tier) }
}

fn Tiles.flush_tier(edit self, tier: Tier) {
  edit open = @by_tier[Int(tier)]
  if open.is_changed and open.key is some(key) {
    @store.put(key, open.page)
    open.is_changed = false
  }
}
