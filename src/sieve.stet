// Rules out most of some households as partners, 64 at a time.
//
// A tree can only split on a few axes before it runs out of households. So where there are many,
// and each rules out a few households, a search visits nearly every node. A sieve keeps the
// households that may meet a demand as a set of bits, and intersects those sets.
import bitset { BitSet }
import ./axes { Axis, Demand, Span, meets_all }
import ./tree { Tree }

part proofs/sieve

// How many households a sieve is for.
pub const sieve_size = 8192

// An axis with more values than this shares them out among this many bands.
const max_bands = 32

// A sieve for each `sieve_size` households of a tree, in the tree's order.
pub type Sieves { parts: List<Sieve> }

// A sieve knows its households by their places in the list that it was given. It has a mesh for
// each axis.
type Sieve { everyone: BitSet, meshes: List<Mesh> }

data Mesh { demand: Demand, span: Span, sets: Sets }

type Sets =
  // For each band of the span, the households that are within the limit of some value in it.
  | near(List<BitSet>)
  // The households that differ from the commonest value. Most households differ from any other.
  | unlike(commonest: Int, others: BitSet)

pub fn Sieves.new(tree: Tree) -> Sieves {
  claim result.are_for(tree.order, tree.axes)

  var parts = List<Sieve>()
  for at in 0..tree.order.size.ceil_div(sieve_size) {
    end = min((at + 1) * sieve_size, tree.order.size)
    parts.push(Sieve.new(tree.order[at * sieve_size..end], tree.axes))
  }

  Sieves { parts }
}

// The tree's free households that pass, among which are all that suit one whose values are `own`.
pub fn Sieves.sift(self, tree: Tree, own: [Int]) -> List<Int> {
  proved require tree.is_valid(tree.size()), @are_for(tree.order, tree.axes)
  proved require own.size == tree.axes.size
  claim every household in result { tree.is_free(household) }
  claim every position, household in tree.order {
    if tree.is_free_at[position] and tree.meets(household, own) { result.has(household) }
  }

  var passed = List<Int>()
  for at, sieve in @parts {
    places = sieve.sift(own, proof_only(households_of_sieve(at, tree.order)), proof_only(tree.axes))
    for done, place in places {
      invariant every household in passed { tree.is_free(household) }
      invariant every position, household in tree.order {
        if tree.is_free_at[position]
            and tree.meets(household, own)
            and (position < at * sieve_size or places[..done].has(position - at * sieve_size)) {
          passed.has(household)
        }
      }

      position = at * sieve_size + place
      if tree.is_free_at[position] { passed.push(tree.order[position]) }
    }
  }

  passed
}

fn Sieve.new(households: [Int], axes: [Axis]) -> Sieve {
  claim result.is_for(households, axes)

  Sieve {
    everyone: BitSet.new().complement(households.size),
    meshes: axes.map(axis => Mesh.new(households, axis)),
  }
}

// The places of all the households that suit a household whose values are `own`, and maybe of
// others.
fn Sieve.sift(
  self,
  own: [Int],
  households: ProofOnly<List<Int>>,
  axes: ProofOnly<List<Axis>>,
) -> List<Size> {
  proved require @is_for(households, axes),
    households.size <= Size.max_items(),
    own.size == axes.size
  claim every place in result { place < households.size }
  claim every place, household in households {
    if meets_all(household, own, axes) { result.has(place) }
  }

  for at, mesh in @meshes {
    if mesh.demand.fit(own[at], mesh.span) is :nobody { return [] }
  }

  var left = copy @everyone
  for at, mesh in @meshes {
    invariant every place: Int {
      if left.has(place) { @everyone.has(place) }
    }

    invariant every place, household in households {
      if meets_all(household, own, axes) { left.has(place) }
    }

    if mesh.demand.fit(own[at], mesh.span) is :somebody { mesh.narrow(edit left, own[at]) }
  }

  left.list()
}

fn Mesh.new(households: [Int], axis: Axis) -> Mesh {
  claim result.is_for(households, axis)

  span = axis.span_of(households)
  values = households.map(household => axis.values[household])
  sets = match axis.demand {
    :within(limit) => Sets.near(near_each_band(values, span, limit))
    :different => unlike_commonest(values)
  }

  Mesh { demand: axis.demand, span, sets }
}

// Takes households out of `left` that don't meet the demand of a household with this value.
fn Mesh.narrow(self, edit left: BitSet, own: Int) {
  claim every place: Int {
    left.has(place) == ((old left).has(place) and @passes(place, own))
  }

  match @sets {
    :near(bands) => left.retain_all(bands[band_of(own, @span)])
    :unlike(commonest, others) => if own == commonest { left.retain_all(others) }
  }
}

fn near_each_band(values: [Int], span: Span, limit: Int) -> List<BitSet> {
  proved require every value in values { span.holds(value) }
  claim every place, value in values { is_in_bands(place, value, result, span, limit) }

  reach = min(limit, span.high - span.low)
  var bands = List.filled(band_of(span.high, span) + 1, BitSet.new())
  for place, value in values {
    for band in band_of(value - reach, span)..band_of(value + reach, span) + 1 {
      invariant every done in 0..place { is_in_bands(done, values[done], bands, span, limit) }
      invariant every done in band_of(value - reach, span)..band {
        bands.get(done) is some(set) and set.has(place)
      }

      bands[band].add(place)
    }
  }

  bands
}

fn unlike_commonest(values: [Int]) -> Sets {
  claim result is :unlike(commonest, others)
    and every place, value in values { value == commonest or others.has(place) }

  var counts = Map<Int, Int>(), others = BitSet.new()
  for value in values { counts.increment(value) }
  commonest =
    counts.entry_list().max_by(entry => entry.value)?.key else panic("a sieve has households")
  for place, value in values {
    if value != commonest { others.add(place) }
  }

  :unlike(commonest, others)
}

// A value outside the span is in the band at that end.
fn band_of(value: Int, span: Span) -> Int {
  claim result == band_at(value, span)

  (value.clamp(span.low, span.high) - span.low) / ((span.high - span.low) / max_bands + 1)
}
