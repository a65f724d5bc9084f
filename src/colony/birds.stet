// Who is in the tree, and what each bird holds.
part of colony

pub type Name = Text where is_name(it)

pub const max_name_size = 16

// Everyone sees a name, so it mustn't be able to pass for anything else.
fn is_name(text: Str) -> Bool {
  1 <= text.size <= max_name_size and text.bytes.all(byte => byte is 'a'..='z')
}

const first_perch = Square { row: 4, column: 8 }

pub data Bird {
  perch: Square = first_perch,
  view: View = View.around(first_perch),
  blade: Blade? = none,
  facing: Direction? = none,  // the way to the crossing that it was just asked about
  // the latest pull that it was shown, Frozen so changes don't copy it
  shown: Frozen<Fall>? = none,
}

// The stitches of the blade in its beak, if any.
spec fn Bird.stitches(self) -> [Stitch] {
  if @blade is some(blade) { blade.stitches } else { [] }
}

spec fn Bird.holds(self, square: Square) -> Bool {
  any stitch in @stitches() { stitch.square == square }
}

// Returns false if a bird of that name is already here.
pub fn Colony.join(edit self, name: Name) -> Bool {
  claim result == not (old @birds).has(name)
  claim @birds.has(name) and @leaves_others_alone(old self, name)
  claim result or identical(self, old self)

  if @birds.has(name) { return false }
  @birds[name] = Bird {}
  true
}

// The blade in its beak goes with it, and its strands stay.
pub fn Colony.leave(edit self, name: Name) {
  claim not @birds.has(name) and @leaves_others_alone(old self, name)

  @birds.swap_remove(name)
}

fn Colony.is_here(self, name: Str) -> Bool {
  claim result == any bird, _ in @birds { bird == name }

  Name.of(name) is some(bird) and @birds.has(bird)
}

fn Colony.is_guarded(self, strand: Strand, from: Name) -> Bool {
  strand.weaver != from and @is_here(strand.weaver)
}

pub fn Colony.bird(self, name: Name) -> read Bird {
  @birds.get(name) else panic("only a bird that has joined can act")
}

fn Colony.bird_to_edit(edit self, name: Name) -> edit Bird {
  edit bird = @birds.get(name) else panic("only a bird that has joined can act")
  bird
}

spec fn Colony.beak(self, name: Name) -> Blade? {
  if @birds.get(name) is some(bird) { bird.blade } else { none }
}

// Every bird but this one is just as it was.
pub spec fn Colony.leaves_others_alone(self, before: Colony, name: Name) -> Bool {
  every other: Name {
    other == name or @birds.get(other) == before.birds.get(other)
  }
}

pub fn Colony.fly(edit self, name: Name, to: Square) {
  edit bird = @bird_to_edit(name)
  bird.perch = to
  bird.view = View.around(to)
}

// The squares of the blades that are still in beaks.
pub fn Colony.held(self, except: Name?) -> Set<Square> {
  claim every square: Square {
    result.has(square) == any name, bird in @birds { name != except and bird.holds(square) }
  }

  var held = Set<Square>()
  for name, bird in @birds {
    invariant every square: Square {
      held.has(square) == any done, theirs in @birds {
        not _rest.has(done) and done != except and theirs.holds(square)
      }
    }

    if name != except and bird.blade is some(blade) {
      spec before = held
      for at, stitch in blade.stitches {
        invariant every square: Square {
          held.has(square)
            == (before.has(square) or any done in blade.stitches[..at] { done.square == square })
        }

        held.add(stitch.square)
      }
    }
  }

  held
}
