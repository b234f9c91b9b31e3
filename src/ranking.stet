// Counts patches as they're found, and holds only the worst. A long log has too many to keep.
import ./patches { Patch, Pixel, listings }
import ./proofs/sums { one_if }
import ./sky { Millis }

// The worst patches, in order. `count` and `area` are for the others too, which aren't kept.
pub data Shortlist { worst: List<Patch>, others: ProofOnly<List<Patch>>, count: Size, area: Int }

pub spec fn Shortlist.all(self) -> List<Patch> { @worst + @others }

// It has the `most` worst patches in order, or all if there are fewer, and counts every one.
pub spec fn Shortlist.is_ranked(self, most: Size, depth: Millis) -> Bool {
  @count == @all().size
    and @area == @all().sum(patch => patch.rect.area())
    and @worst.size == min(most, @count)
    and (every j in 0..@worst.size {
      every i in 0..j { is_in_order(@worst[i], @worst[j], depth) }
    })
    and (every listed in @worst {
      every other in @others { is_in_order(listed, other, depth) }
    })
}

// The patches with the most shortfall come first. Among equals they go left to right, and then up.
pub spec fn is_in_order(first: Patch, second: Patch, depth: Millis) -> Bool {
  if first.shortfall(depth) != second.shortfall(depth) {
    first.shortfall(depth) > second.shortfall(depth)
  } else if first.rect.left != second.rect.left {
    first.rect.left < second.rect.left
  } else {
    first.rect.bottom <= second.rect.bottom
  }
}

// A shortlist in the making. The first item of `worst` is the one that would be listed last.
pub type Ranking {
  pub readonly most: Size,
  pub readonly depth: Millis,
  worst: Heap<Patch> = Heap(),
  others: ProofOnly<List<Patch>> = proof_only([]),
  count: Size = 0,
  area: Int = 0,
}
  claim is_heap(@worst.items(), (a, b) => comes_before(b, a, @depth))
  claim @count == @worst.size + @others.size and @worst.size == min(@most, @count)
  claim @area
    == @worst.items().sum(patch => patch.rect.area()) + @others.sum(patch => patch.rect.area())
  claim every held in @worst.items() {
    every other in @others { is_in_order(held, other, @depth) }
  }

// How many of the patches that were added list this pixel.
pub spec fn Ranking.listings(self, pixel: Pixel) -> Int {
  listings(@worst.items(), pixel) + listings(@others, pixel)
}

pub fn Ranking.new(most: Size, depth: Millis) -> Ranking {
  claim result.most == most and result.depth == depth
  claim every pixel: Pixel { result.listings(pixel) == 0 }

  Ranking { most, depth }
}

pub fn Ranking.add(edit self, patch: Patch) {
  claim @most == old @most and @depth == old @depth
  claim every pixel: Pixel {
    @listings(pixel) == (old self).listings(pixel) + one_if(patch.lists(pixel))
  }

  depth = @depth
  @count += 1
  @area += patch.rect.area()
  if @worst.size < @most {
    @worst.push(patch, (a, b) => comes_before(b, a, depth))
  } else if @worst.peek() is some(last) and comes_before(patch, last, depth) {
    dropped = @worst.replace_first(patch, (a, b) => comes_before(b, a, depth))
    @others = proof_only(@others + [dropped])
  } else {
    @others = proof_only(@others + [patch])
  }
}

pub fn Ranking.finish(take self) -> Shortlist {
  claim result.is_ranked((old self).most, (old self).depth)
  claim every pixel: Pixel { listings(result.all(), pixel) == (old self).listings(pixel) }

  depth = @depth
  var worst = @worst.into_list()
  worst.sort_with((a, b) => comes_before(a, b, depth))
  Shortlist { worst, others: @others, count: @count, area: @area }
}

fn comes_before(first: Patch, second: Patch, depth: Millis) -> Bool {
  (-first.shortfall(depth), first.rect.left, first.rect.bottom)
    < (-second.shortfall(depth), second.rect.left, second.rect.bottom)
}
