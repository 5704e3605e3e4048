// The standard stitches, and what a stitch is called.
import ./row { Count }

// A stitch that's `is_counted` can have a number joined to its name, as in k3.
pub table Standard | uses: Count | makes: Count | loops: Count | is_counted: Bool = false {
  k                | 1           | 1            | 1            | true
  p                | 1           | 1            | 1            | true
  sl               | 1           | 1            | 1            | true
  yo               | 0           | 1            | 1            | true
  co               | 0           | 1            | 1            | true
  bo               | 1           | 0            | 1            | true
  m1               | 0           | 1            | 1
  kfb              | 1           | 2            | 2
  k2tog            | 2           | 1            | 1
  p2tog            | 2           | 1            | 1
  ssk              | 2           | 1            | 1
  skp              | 2           | 1            | 1
  k3tog            | 3           | 1            | 1
  p3tog            | 3           | 1            | 1
  sk2p             | 3           | 1            | 1
  cdd              | 3           | 1            | 1
  nupp             | 1           | 1            | 7
}

// Returns what a border's stitch becomes at the far end of a row. A decrease leans the other way,
// and a stitch that was slipped at both ends would never be knitted.
fn Standard.at_far_end(self) -> Standard {
  // The sizes and the yarn are worked out as if both ends had the same stitch.
  claim (result.uses, result.makes, result.loops) == (@uses, @makes, @loops)
  claim result != :sl

  match self {
    :k2tog => :ssk
    :ssk | :skp => :k2tog
    :k3tog => :sk2p
    :sk2p => :k3tog
    :sl => :k
    :k | :p | :yo | :co | :bo | :m1 | :kfb | :p2tog | :p3tog | :cdd | :nupp => self
  }
}

// Stitches that were added together for a search are `unnamed`.
pub type Name = standard(Standard) | own(Text) | unnamed

pub fn Name.of(word: Str) -> Name {
  if Standard.from_name(word) is some(known) { :standard(known) } else { :own(word) }
}

pub fn Name.at_far_end(self) -> Name {
  if self is :standard(known) { :standard(known.at_far_end()) } else { self }
}
