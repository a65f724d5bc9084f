import ./cloth { at, dawn }
import ./nests
import ./tree { Square }

const tomorrow = dawn + 24h

fn restart(colony: Colony) -> Colony {
  var back = Snapshot.of(colony).restore(tomorrow) else panic("a real tree was refused")
  expect back.birds.is_empty()
  expect back.join("ann") and back.join("bo")
  back
}

// A finch lives in strands 1 and 2, and the straw that's strand 6 hangs from strands 3 to 5.
fn nest() -> Colony {
  var colony = nests.woven([
    nests.ring,
    nests.left_wall,
    nests.mat[0],
    nests.mat[1],
    nests.mat[2],
    "fetch straw start d23 e o u o e 9 done",
  ])
  colony.fly("ann", at("d7"))
  expect colony.sing("ann", :finch) is :verdict(_) and colony.lodgers.size == 1
  colony.expect_wind(:gust, 4m)
  colony
}

test "a tree looks the same a day later, to its weaver and to a neighbor" {
  var colony = nest()
  colony.set_time(dawn + 50s)
  var back = restart(colony)
  for line in ["tree", "look d7", "strands", "tug 2", "look d25", "strands", "tug 4", "wind"] {
    expect nests.play(edit back, "ann", line) == nests.play(edit colony, "ann", line)
  }

  expect nests.play(edit back, "ann", "fetch start c7").contains("Tip at c7")
  expect nests.play(edit back, "bo", "fetch start c8").contains("pecks at you")
}

test "grass is green for just the time that it had left" {
  var colony = nests.woven([nests.ring])
  (age, left) = each((0s, 20m), (90s, 18m + 30s), (20m - 1us, 1us), (20m, 0s), (5h, 0s))
  colony.set_time(dawn + age)
  expect restart(colony).weave.strands[0].dries_at == tomorrow + left
}

test "the same wind comes after the time that it had left, or 3 minutes" {
  var colony = nests.woven([])
  (left, calm) = each((0s, 180s), (20s, 180s), (180s, 180s), (250s, 250s), (300s, 300s))
  wind = each(Wind.all)
  colony.expect_wind(wind, 300s)
  colony.start_countdown()
  colony.set_time(dawn + 300s - left)
  expect restart(colony).forecast == Forecast { wind, due: tomorrow + calm }
}

test "the numbering goes on, even in a bare tree" {
  var colony = nests.woven([nests.dangler])
  nests.blow(edit colony, :breeze)
  var back = restart(colony)
  expect back.weave.strands.is_empty() and back.forecast is none
  expect nests.play(edit back, "bo", nests.ring).contains("Strand 2 holds")
}

test "the longest green blade comes back, even once it's dry, but none that's longer" {
  var colony = nests.woven(["fetch start k2 s 8 e 8 n 2 e 6 done"])
  colony.set_time(dawn + each(0s, 20m))
  expect restart(colony).weave.strands[0].stitches.size == 24

  var snapshot = Snapshot.of(colony)
  snapshot.strands[0].stitches.push(Stitch { square: at("q17"), course: :across, height: 0 })
  expect snapshot.restore(tomorrow) is none
}

type Forgery =
  | in_midair
  | both_on_top
  | side_by_side_in_one_square
  | torn
  | through_a_twig
  | wrapped_far_away
  | no_stitches
  | bent_tip
  | bent_for_nothing
  | evergreen
  | drier_than_dry
  | nameless_weaver
  | number_twice
  | number_zero
  | number_from_the_future
  | negative_numbering
  | open_room
  | no_room
  | room_twice
  | square_twice
  | wrong_size_of_room
  | no_builders
  | nameless_builder
  | wind_in_the_past
  | wind_far_off

fn Snapshot.forge(edit self, forgery: Forgery) {
  match forgery {
    :in_midair => _ = @strands.remove(3)
    :both_on_top => @strands[5].stitches[2].height = 0
    :side_by_side_in_one_square => @strands.push(KeptStrand { ..@strands[2], id: 7 })
    :torn => _ = @strands[2].stitches.remove(3)
    :through_a_twig => @lengthen(2, ["h24", "i24", "j24", "k24", "l24"])
    :wrapped_far_away => @strands[2].tip = Twig.of(at("l24"))
    :no_stitches => @strands.push(KeptStrand { ..@strands[0], id: 7, stitches: [] })
    :bent_tip => @strands[2].stitches[4].course = :bent
    :bent_for_nothing => @strands[2].stitches[3].course = :bent
    :evergreen => @strands[0].green_for = 20m + 1us
    :drier_than_dry => @strands[0].green_for = -1us
    :nameless_weaver => @strands[0].weaver = "* ann"
    :number_twice => @strands[1].id = 1
    :number_zero => @strands[0].id = 0
    :number_from_the_future => @last_id = 5
    :negative_numbering => self = Snapshot { ..self, strands: [], lodgers: [], last_id: -1 }
    :open_room => _ = @strands.remove(0)
    :no_room => @lodgers[0].room = []
    :room_twice => @lodgers.push(@lodgers[0])
    :square_twice => @lodgers[0].room.push(at("d7"))
    :wrong_size_of_room => @lodgers[0].visitor = :hen
    :no_builders => @lodgers[0].builders = []
    :nameless_builder => @lodgers[0].builders.push("")
    :wind_in_the_past => @next_wind = KeptWind { wind: :gale, calm_for: -1us }
    :wind_far_off => @next_wind = KeptWind { wind: :gale, calm_for: 5m + 1us }
  }
}

fn Snapshot.lengthen(edit self, strand: Int, squares: [Str]) {
  for square in squares {
    @strands[strand].stitches.push(Stitch { square: at(square), course: :upright, height: 0 })
  }
}

test "a tree that breaks a rule is refused" {
  var snapshot = Snapshot { ..Snapshot.of(nest()), last_id: 7 }
  expect snapshot.restore(tomorrow) is not none
  snapshot.forge(each(Forgery.all))
  expect snapshot.restore(tomorrow) is none
}
