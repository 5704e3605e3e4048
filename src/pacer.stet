// Keeps account of the effort that src/scout.stet spends, and tells it when to sift, to probe or to
// give the drafts a turn. Nothing here can change which sizes are found, only how long that takes.
//
// Effort is counted in lanes: a unit is about what it takes to knit one.
import ./families { Family }
import ./lanes
import ./pattern { Range }
import ./sizes { Request, Search }

// `lanes_in_family` counts those that have been knitted or probed, for all the requests. Until the
// next family is started, it's a guide to what that one will take.
pub type Pacer {
  least_for_drafts: Int,
  prices: Prices,
  lanes_in_family: Int = 0,
  account: Account = Account {},
}

// What things have cost lately. These last from family to family.
data Prices {
  probe: Int = 4,       // the last few probes, for each count
  sifting: Int = 0,     // the last few siftings
  searches: List<Int>,  // each request's last search, had it made no probes
}

// This lasts for one search of one family, for one request.
data Account {
  spent: Int = 0,           // what it has really taken so far
  without_probes: Int = 0,  // what it would have taken with no probes, which is what they can save
  drafts_due: Int = 0,      // the drafts get a turn once this much is spent
}

// Looking at a scope takes about as much effort as knitting this many lanes.
const scope_effort = 6

// A scope is probed if searching it is expected to take this many times as much effort. So probes
// that rule nothing out add little to a search.
const probe_margin = 4

// Any sifting may take this much effort, beyond a little for each count in each leg.
const quick_sift = 1 << 21

// A search that's dragging on is likely to go on for far longer. So drafts that are exact get one
// more share of the effort each time that it has taken this many times their least, up to a limit.
const long_search = 4
const most_share = 8

pub fn Pacer.new(search: Search) -> Pacer {
  Pacer {
    // The drafts have to split off each size that they list, so they can't help a short search.
    least_for_drafts: 4096 + 256 * search.limit,
    prices: Prices { searches: List.filled(search.requests.size, 0) },
  }
}

// Returns the effort to allow for sifting the next family, or none to leave it unsifted. That takes
// about as long as the report on every count, so it's only done if the search is likely to take
// longer, as it is when some list `has_room`.
pub fn Pacer.allow_sifting(edit self, family: Family, counts: Range, has_room: Bool) -> Int? {
  // One costly try mustn't put an end to trying.
  @prices.probe -= @prices.probe / 8
  @prices.sifting -= @prices.sifting / 64

  if not has_room and @lanes_in_family < @prices.sifting { return none }
  max(@lanes_in_family, quick_sift + 4 * family.legs.size * counts.size())
}

// Once a size would be off by as much as the whole request, it may well be that none works. Then a
// sifting that was put off is worth whatever it takes.
pub fn is_far_off(millimeters: Int, request: Request) -> Bool {
  millimeters > (request.width + (request.length else 0.0)).units
}

pub fn Pacer.note_sifting(edit self, effort: Int) {
  @prices.sifting = (3 * @prices.sifting + effort) / 4
}

pub fn Pacer.start_family(edit self) { @lanes_in_family = 0 }

// The search is taken to have spent `head_start` already. Returns the effort that it's expected to
// take.
pub inline fn Pacer.start_search(edit self, request: Size, head_start: Int) -> Int {
  @account = Account { spent: head_start, drafts_due: @least_for_drafts }
  @prices.searches[request]
}

pub inline fn Pacer.finish_search(edit self, request: Size) {
  @prices.searches[request] = @account.without_probes
}

pub inline fn Pacer.effort_without_probes(self) -> Int { @account.without_probes }

pub inline fn Pacer.note_scope(edit self) {
  @account.spent += scope_effort
  @account.without_probes += scope_effort
}

pub inline fn Pacer.note_candidates(edit self, counts: Range, rows_worked: Int) {
  @account.spent += counts.size() + rows_worked
  @account.without_probes += counts.size()
  @lanes_in_family += counts.size()
}

// Even a probe of one count takes a vector or two.
inline fn lanes_to_probe(counts: Range) -> Int { counts.size() + 2 * lanes.width }

pub inline fn Pacer.is_worth_probing(self, counts: Range, expected_effort: Int) -> Bool {
  expected_effort >= probe_margin * @prices.probe * lanes_to_probe(counts)
}

// `saved` is the effort that the search is spared, if the probe left no counts.
pub inline fn Pacer.note_probe(edit self, counts: Range, effort: Int, saved: Int) {
  @prices.probe = (3 * @prices.probe + effort / lanes_to_probe(counts)).ceil_div(4)
  @account.spent += effort
  @account.without_probes += saved
  @lanes_in_family += effort
}

pub inline fn Pacer.are_drafts_due(self) -> Bool { @account.spent >= @account.drafts_due }

// Returns the effort for the drafts' turn, which is in proportion to what the scout has spent. That
// doubles before their next, so neither way can hold the other up for long.
pub fn Pacer.allow_drafts(edit self, are_exact: Bool) -> Int {
  spent = @account.spent
  @account.drafts_due = 2 * spent
  extra = if are_exact { spent / (long_search * @least_for_drafts) } else { 0 }
  min(1 + extra, most_share) * spent
}

// The first search for a request goes this many millimeters.
pub const first_step = 16

// Sets the steps of a search that goes outward from a request: long ones once there are candidates,
// and before that ones that don't overshoot much. It lasts for one request in one family.
pub type Stride {
  step: Int = first_step,
  furthest: Int,
  lanes_at_last_step: Int,
  most_lanes: Int,
  pub readonly head_start: Int = 0,
}

// No size is more than `furthest` millimeters off.
pub fn Stride.new(pacer: Pacer, family: Family, counts: Range, furthest: Int) -> Stride {
  var all_lanes = counts.size()
  for dial in family.dials { all_lanes *= dial.lengths.size() }

  so_far = pacer.lanes_in_family
  Stride { furthest, lanes_at_last_step: so_far, most_lanes: so_far + all_lanes / 16 }
}

// Returns how many millimeters to go on for, after a search that has come as far as `reached`.
pub fn Stride.next(edit self, pacer: Pacer, reached: Int, was_drafted: Bool) -> Int {
  // If the drafts were needed for this step, they will be for the next.
  @head_start = if was_drafted { pacer.account.spent } else { 0 }

  // Each step knits the last one's lanes again, so once they add up, the next is the last.
  if pacer.lanes_in_family > @lanes_at_last_step or was_drafted { @step *= 2 }
  if pacer.lanes_in_family > @most_lanes { @step = @furthest }
  @lanes_at_last_step = pacer.lanes_in_family
  max(@step, reached / 8)
}
