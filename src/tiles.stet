// Gives the transform its differences, out of pages.
//
// The transform goes through time in order, so holding one page of each tier open is enough for a
// query or a correction to read and write each page just once.
//
// The claims say that keeping pages open can't be noticed, in whatever order they're used. In them,
// `was` and `now` are what the store holds before and after a call.
import ./haar { Differences, Layer, Span }
import ./page_store { PageStore }
import ./pages { Key, Page, Place, Tier }

data OpenPage { key: Key? = none, page: Page = pages.zero_page, is_changed: Bool = false }

pub type Tiles { pub store: PageStore, by_tier: List<OpenPage> }
  // A page is only ever open in its own tier's place, so there are never two copies of it.
  claim @by_tier.size == Tier.all.size
  claim every tier in Tier.all {
    if @by_tier[Int(tier)].key is some(key) { tier.has(key) }
  }

type Stored = Map<Key, Page>

spec fn page_in(stored: Stored, key: Key) -> Page { stored.get(key) else pages.zero_page }

// The store gave the pages of `was`, and `now` is that with the pages that were put. This and the
// next are all that's assumed of the store.
spec fn store_went(was: Stored, now: Stored) -> Bool {
  (every PageStore.get(_, key) returned page { page == page_in(was, key) })
    and (every PageStore.put(_, key, page) returned _ { page == page_in(now, key) })
    and every key: Key {
      PageStore.put(key: key) called or page_in(now, key) == page_in(was, key)
    }
}

// The store missed none of its pages when it was asked whether it has any.
spec fn store_told_of(stored: Stored) -> Bool {
  every PageStore.may_have(_, first, last) returned answer {
    answer or every key: Key {
      if first <= key <= last { page_in(stored, key) == pages.zero_page }
    }
  }
}

// Each open page that isn't marked as changed is the same as the stored one.
spec fn Tiles.agrees_with(self, stored: Stored) -> Bool {
  every open in @by_tier {
    if open.key is some(key) { open.is_changed or open.page == page_in(stored, key) }
  }
}

// The latest version of a page, which is the open one if there is one.
spec fn Tiles.page(self, stored: Stored, tier: Tier, key: Key) -> Page {
  open = @by_tier[Int(tier)]
  if open.key == key { open.page } else { page_in(stored, key) }
}

spec fn Tiles.difference(self, stored: Stored, layer: Layer, span: Span) -> Int {
  place = pages.place_of(layer, span.middle())
  @page(stored, place.tier, place.key)[place.position]
}

spec fn stored_difference(stored: Stored, layer: Layer, span: Span) -> Int {
  place = pages.place_of(layer, span.middle())
  page_in(stored, place.key)[place.position]
}

pub fn Tiles.new(take store: PageStore) -> Tiles {
  // It starts with the differences that are stored.
  claim every stored: Stored, layer: Layer, span: Span {
    result.agrees_with(stored)
      and result.difference(stored, layer, span) == stored_difference(stored, layer, span)
  }

  Tiles { store, by_tier: List.filled(Tier.all.size, OpenPage {}) }
}

pub Tiles is Differences {
  fn get(edit self, layer: Layer, span: Span) -> Int {
    // The only page that's read is the one that has this difference.
    claim before PageStore.get(_, key) { key == pages.place_of(layer, span.middle()).key }

    // It gives the span's latest difference, and changes none.
    claim every was: Stored, now: Stored, other_layer: Layer, other: Span {
      if succeeds and (old self).agrees_with(was) and store_went(was, now) {
        @agrees_with(now)
          and result == (old self).difference(was, layer, span)
          and @difference(now, other_layer, other) == (old self).difference(was, other_layer, other)
      }
    }

    place = pages.place_of(layer, span.middle())
    @open(place)
    @by_tier[Int(place.tier)].page[place.position]
  }

  fn set(edit self, layer: Layer, span: Span, difference: Int) {
    claim before PageStore.get(_, key) { key == pages.place_of(layer, span.middle()).key }

    // It changes the span's difference, and no other.
    claim every was: Stored, now: Stored, other_layer: Layer, other: Span {
      if succeeds and (old self).agrees_with(was) and store_went(was, now) {
        @agrees_with(now)
          and @difference(now, other_layer, other)
            == if other_layer == layer and other.middle() == span.middle() {
              difference
            } else {
              (old self).difference(was, other_layer, other)
            }
      }
    }

    place = pages.place_of(layer, span.middle())
    @open(place)
    edit open = @by_tier[Int(place.tier)]
    if open.page[place.position] != difference {
      open.page[place.position] = difference
      open.is_changed = true
    }
  }

  fn may_have_detail(edit self, layer: Layer, span: Span) -> Bool {
    // It reads no page, and says no only if every difference within the span is zero.
    claim PageStore.get never called
    claim every stored: Stored, other: Span {
      if succeeds
          and not result
          and store_told_of(stored)
          and span.start < other.middle() < span.end {
        @difference(stored, layer, other) == 0
      }
    }

    claim @by_tier == old @by_tier

    for tier in Tier.all {
      if tier.layer == layer and @tier_may_have_detail(tier, span) { return true }
    }

    false
  }
}

fn Tiles.tier_may_have_detail(edit self, tier: Tier, span: Span) -> Bool {
  // The span is too short to have any of this tier's differences.
  if span.start >> tier.shift == (span.end - 1) >> tier.shift { return false }

  (first, last) = (tier.key_at(span.start), tier.key_at(span.end - 1))
  if @by_tier[Int(tier)].key is some(key) and first <= key <= last { return true }
  @store.may_have(first, last)
}

fn Tiles.open(edit self, place: Place) {
  proved require place.tier.has(place.key)

  // No page is read back just after it's put, so what's read is from `was`.
  claim before PageStore.get(_, key) { not PageStore.put(key: key) called }

  if @by_tier[Int(place.tier)].key == place.key { return }
  @flush_tier(place.tier)
  @by_tier[Int(place.tier)] = OpenPage { key: place.key, page: @store.get(place.key) }
}

// Puts the open pages that have changed back in the store.
pub fn Tiles.flush(edit self) {
  // Afterward, the store itself has every latest difference.
  claim every was: Stored, now: Stored, layer: Layer, span: Span {
    if succeeds and (old self).agrees_with(was) and store_went(was, now) {
      @agrees_with(now)
        and stored_difference(now, layer, span) == (old self).difference(was, layer, span)
        and @difference(now, layer, span) == stored_difference(now, layer, span)
    }
  }

  // The store's directories are flushed last.
  claim if succeeds { PageStore.flush returned _ }
  claim before PageStore.put(_, _, _) { PageStore.flush never called }

  spec before = @by_tier
  for done, tier in Tier.all {
    invariant @by_tier.size == before.size and every i, open in before {
      @by_tier[i].key == open.key
        and @by_tier[i].page == open.page
        and if i < done { open.was_put() } else { @by_tier[i].is_changed == open.is_changed }
    }

    invariant every key: Key {
      not PageStore.put(key: key) called
        or any open in before { open.key == key and open.is_changed }
    }

    @flush_tier(tier)
  }

  @store.flush()
}

spec fn OpenPage.was_put(self) -> Bool {
  if @is_changed and @key is some(key) {
    any PageStore.put(_, put, page) returned _ { put == key and page == @page }
  } else {
    true
  }
}

fn Tiles.flush_tier(edit self, tier: Tier) {
  edit open = @by_tier[Int(tier)]
  if open.is_changed and open.key is some(key) {
    @store.put(key, open.page)
    open.is_changed = false
  }
}
