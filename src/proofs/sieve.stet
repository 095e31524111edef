// Why a sieve never holds back a household that suits. Nothing here is built.
part of sieve

// The sieves share out the households, in order.
pub spec fn Sieves.are_for(self, order: [Int], axes: [Axis]) -> Bool {
  opaque

  @parts.size == order.size.ceil_div(sieve_size)
    and every at, sieve in @parts { sieve.is_for(households_of_sieve(at, order), axes) }
}

spec fn households_of_sieve(at: Int, order: [Int]) -> [Int] {
  if not 0 <= at * sieve_size < order.size { return [] }
  order[at * sieve_size..min((at + 1) * sieve_size, order.size)]
}

spec fn Sieve.is_for(self, households: [Int], axes: [Axis]) -> Bool {
  (every place: Int { @everyone.has(place) == (0 <= place < households.size) })
    and @meshes.size == axes.size
    and every at, mesh in @meshes { mesh.is_for(households, axes[at]) }
}

// The span has each household's value, and the household passes for any value whose demand it
// meets.
spec fn Mesh.is_for(self, households: [Int], axis: Axis) -> Bool {
  @demand == axis.demand and every place, household in households {
    axis.values.get(household) is some(value) and @span.holds(value) and every own: Int {
      if @demand.is_met(own, value) { @passes(place, own) }
    }
  }
}

spec fn Mesh.passes(self, place: Int, own: Int) -> Bool {
  match @sets {
    :near(bands) => bands.get(band_at(own, @span)) is some(set) and set.has(place)
    :unlike(commonest, others) => own != commonest or others.has(place)
  }
}

// The household is in every band that has a value within the limit of its own.
spec fn is_in_bands(place: Int, value: Int, bands: [BitSet], span: Span, limit: Int) -> Bool {
  every own: Int {
    if own - limit <= value <= own + limit {
      bands.get(band_at(own, span)) is some(set) and set.has(place)
    }
  }
}

spec fn band_at(value: Int, span: Span) -> Int {
  (min(max(value, span.low), span.high) - span.low) / (max(span.high - span.low, 0) / max_bands + 1)
}
