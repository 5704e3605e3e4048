// The standard stitches, and what a stitch is called.
import ./row { Count }

// A stitch that's `is_counted` can have a number joined to its name, as in k3.
pub table Standard | uses: Count | makes: Count | loops: Count | is_counted: Bool = false {
  k                | 1           | 1            | 1            | true
  p                | 1           | 1            | 1            | true
  sl               | 1           | 1            | 1            | true
  yo               | 0           | 1            | 1            | true
  co               | 0           | 1            | 1            | true
  bo               | 1           | 0            | 1            | true
  m1               | 0           | 1            | 1
  kfb              | 1           | 2            | 2
  k2tog            | 2           | 1            | 1
  p2tog            | 2           | 1            | 1
  ssk              | 2           | 1            | 1
  skp              | 2           | 1            | 1
  k3tog            | 3           | 1            | 1
  p3tog            | 3           | 1            | 1
  sk2p             | 3           | 1            | 1
  cdd              | 3           | 1            | 1
  nupp             | 1           | 1            | 7
}

// Stitches that were added together for a search are `unnamed`.
pub type Name = standard(Standard) | own(Text) | unnamed

pub fn Name.of(word: Str) -> Name {
  if Standard.from_name(word) is some(known) { :standard(known) } else { :own(word) }
}
