import ./cloth { Loom, ids, model_grip, model_standing, plain_weave }

test "a perfect weave that reaches no twig falls whole" {
  expect hang(plain_weave([:loose; 4]).strands()).strands.is_empty()
}

test "three hanging warps hold the wefts, which then hold a loose warp" {
  weave = hang(plain_weave([:loose, :one_wrap, :one_wrap, :one_wrap]).strands())
  expect weave.strands.size == 8

  // With two warps left, the wefts would need the loose warp, which needs them.
  expect ids(weave.lost_in(weave.without(3))) == [0, 3, 4, 5, 6, 7]
}

test "crossings that don't alternate hold nothing" {
  var loom = plain_weave([:one_wrap; 4])
  loom.wefts[0].is_over = each([true; 4], [false; 4], [true, true, false, false])
  expect not hang(loom.strands()).has(4)
}

test "a strand can't lie along another, bend on it or meet it at the same height" {
  strands = plain_weave([:one_wrap; 4]).strands()
  var weave = hang(strands[..4]), weft = copy strands[4]
  expect not weave.add(Strand { ..strands[0], id: 9 })

  weft.stitches[3] =
    each(Stitch { ..weft.stitches[3], course: :bent }, Stitch { ..weft.stitches[3], height: 0 })
  expect not weave.add(weft)
  expect weave.add(strands[4])
}

test "what stays up, before and after a pull, is what the model says" (loom: Loom) {
  weave = hang(loom.strands())
  standing = model_standing(loom.strands())
  expect ids(weave.strands) == ids(standing)
  expect ids(hang(loom.strands().reversed()).strands) == ids(standing)
  for strand in standing {
    expect weave.grip(strand) == model_grip(strand, standing)
    rest = standing.filter(other => other.id != strand.id)
    expect ids(weave.without(strand.id).strands) == ids(model_standing(rest))
  }
}
