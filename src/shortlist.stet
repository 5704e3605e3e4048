// Keeps the sizes that are nearest to one request.
import ./gauges { Centimeters }
import ./row { Count, max_count }

pub data Survivor { cast_on: Count, widest: Count, is_symmetrical: Bool }

// `distance` is how far the width is from the request, plus how far the length is.
pub data Offer { distance: Centimeters, choice: Int, lane: Survivor }

// Of sizes that are equally near, symmetrical ones come first. No two offers have the same rank.
pub inline fn Offer.rank(self) -> (Int, Bool, Int, Int) {
  (@distance.units, not @lane.is_symmetrical, @lane.cast_on, @choice)
}

pub inline fn Offer.rank_in_a_tie(self) -> (Bool, Int, Int) {
  (not @lane.is_symmetrical, @lane.cast_on, @choice)
}

fn is_worse(one: Offer, other: Offer) -> Bool { one.rank() > other.rank() }

pub type Limit = Int where 1 <= it <= max_count

pub type Shortlist { limit: Limit, offers: Heap<Offer> = Heap() }
  claim @offers.size <= @limit and is_heap(@offers.items(), is_worse)

pub spec fn Shortlist.has(self, offer: Offer) -> Bool { @offers.items().has(offer) }

// The list is full, and this offer is no better than any that's on it.
pub spec fn Shortlist.shuts_out(self, offer: Offer) -> Bool {
  @offers.size == @limit and every kept in @offers.items() { kept.rank() <= offer.rank() }
}

pub fn Shortlist.new(limit: Limit) -> Shortlist { Shortlist { limit } }

// Returns the offer that a new one has to beat, or none if there's still room.
pub inline fn Shortlist.to_beat(self) -> read Offer? {
  claim if result is some(worst) { @shuts_out(worst) }

  if @offers.size == @limit { @offers.peek() } else { none }
}

pub inline fn Shortlist.add(edit self, offer: Offer) {
  // An offer is only turned away, or dropped, by a full list of better ones.
  claim @has(offer) or @shuts_out(offer)
  claim every earlier: Offer {
    if (old self).has(earlier) or (old self).shuts_out(earlier) {
      @has(earlier) or @shuts_out(earlier)
    }
  }

  claim every kept in @offers.items() { kept == offer or (old self).has(kept) }

  if @offers.size < @limit {
    @offers.push(offer, is_worse)
  } else if @offers.peek() is some(worst) and is_worse(worst, offer) {
    @offers.replace_first(offer, is_worse)
  }
}

pub fn Shortlist.add_all(edit self, other: Shortlist) {
  for offer in other.offers.unordered() { @add(offer) }
}

pub fn Shortlist.nearest_first(self) -> List<Offer> {
  @offers.unordered().sorted_by(offer => offer.rank())
}
