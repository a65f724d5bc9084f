import system { FakeDisk }
import ./nests

with Fs, Disk, FileInfo, FileControl = FakeDisk.new()

fn nest() -> Snapshot { Snapshot.of(nests.woven([nests.ring, nests.left_wall])) }

test "a change to any bit of the file is noticed, and so is any cut" {
  whole = seal(nest())
  expect unseal(whole) == nest()
  for at in 0..whole.size {
    expect unseal(whole[..at]) is none
    for bit in 0..8 {
      var damaged = copy whole
      damaged[at] ^= u8(1 << bit)
      expect unseal(damaged) is none
    }
  }
}

test "a tree that breaks the rules is refused, and left as it is" {
  forged = Snapshot { ..nest(), last_id: 1 }
  folder = open("nest")
  folder.save(forged)
  expect folder.load() fails Unusable.breaks_rules
  expect unseal(io.read("nest/tree")) == forged
}
