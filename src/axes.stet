// What a household demands of a partner, as numbers to compare. Each demand is an axis, and each
// household is a point. Households count from 0, and nothing here knows of their rows.

// How a partner's value has to compare with the household's own.
pub type Demand = within(Int) | different

// A value for each household. None is negative.
pub data Axis { values: List<Int>, demand: Demand }

// Bounds on the values that some households have on an axis.
pub data Span { low: Size, high: Size }

// The span of no households.
pub const empty_span = Span { low: Size.max_items(), high: 0 }

// How many of some households meet a demand, as far as their bounds can tell.
pub type Fit = nobody | somebody | everybody

pub fn Axis.span_of(self, households: [Int]) -> Span {
  claim every household in households { result.holds(@values.get(household)) }

  var low = @values[households[0]], high = @values[households[0]]
  for household in households {
    low = min(low, @values[household])
    high = max(high, @values[household])
  }

  Span { low, high }
}

pub fn Span.joined(self, other: Span) -> Span {
  Span { low: min(@low, other.low), high: max(@high, other.high) }
}

pub fn Demand.allows(self, own: Size, other: Size) -> Bool {
  match self {
    :within(limit) => (own - other).abs() <= limit
    :different => own != other
  }
}

pub fn Demand.fit(self, own: Size, span: Span) -> Fit {
  // A node is only taken or skipped whole if that's right for every value within its bounds.
  claim every other in span.low..=span.high {
    if @is_met(own, other) { result is not :nobody } else { result is not :everybody }
  }

  match self {
    :within(limit) => {
      if span.low - own > limit or own - span.high > limit { return :nobody }
      if own - span.low <= limit and span.high - own <= limit { :everybody } else { :somebody }
    }
    :different => {
      if own < span.low or own > span.high { return :everybody }
      if span.low == span.high { :nobody } else { :somebody }
    }
  }
}

// How many searches' windows fit side by side in the span.
pub fn Demand.windows_across(self, span: Span) -> F64 {
  match self {
    :within(limit) => F64(span.high - span.low) / (2.0 * F64(limit) + 1.0)
    :different => 0.0
  }
}

// The second household meets every demand that the first makes of a partner.
pub spec fn are_matched(household: Int, other: Int, axes: [Axis]) -> Bool {
  every axis in axes {
    0 <= household < axis.values.size
      and 0 <= other < axis.values.size
      and axis.demand.is_met(axis.values[household], axis.values[other])
  }
}

pub spec fn meets_all(household: Int, own: [Int], axes: [Axis]) -> Bool {
  own.size == axes.size and every at, axis in axes {
    axis.values.get(household) is some(value) and axis.demand.is_met(own[at], value)
  }
}

pub spec fn Demand.is_met(self, own: Int, other: Int) -> Bool {
  match self {
    :within(limit) => own - limit <= other <= own + limit
    :different => own != other
  }
}

pub spec fn Span.holds(self, value: Int?) -> Bool { value is some(it) and @low <= it <= @high }
