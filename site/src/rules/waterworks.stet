// Who gets the water. Each field is fed by a spring or by one older field, drinks what it needs,
// and spills the rest into the fields that it feeds. Amounts are in liters a day.
import ./grid { Height }

pub type Source = spring(Size) | field(Size)

// A `spring` is where a source's water first came from.
pub data Share { source: Source, spring: Size, level: Height, need: Size, inflow: Size }

// `spare` is the part of the flow that no field has been promised.
pub data Supply { level: Height, flow: Size, spare: Size }

// All the water that leaves a spring or a field for the fields that it feeds.
pub spec fn drawn_from(source: Source, shares: [Share]) -> Int {
  shares.sum(share => if share.source == source { share.inflow } else { 0 })
}

// All that's drunk by the fields that a spring waters, however far down they are.
pub spec fn drunk_from(spring: Size, shares: [Share]) -> Int {
  shares.sum(share => if share.spring == spring { share.need } else { 0 })
}

// Whether the field at this position is fed from somewhere that's both older and higher.
spec fn is_fed_from_above(field: Int, shares: [Share], supplies: [Supply]) -> Bool {
  share = shares[field]
  share.spring < supplies.size and match share.source {
    :spring(spring) => spring == share.spring and share.level < supplies[spring].level
    :field(above) =>
      above < field and shares[above].spring == share.spring and share.level < shares[above].level
  }
}

// Whether a field still has its source and all that it drinks, and takes in no less than before.
pub spec fn is_kept(before: Share, after: Share) -> Bool {
  after == Share { ..before, inflow: after.inflow } and after.inflow >= before.inflow
}

// There's a supply for each spring and a share for each field, oldest first.
pub type Waterworks {
  pub readonly supplies: List<Supply> = [],
  pub readonly shares: List<Share> = [],
}
  // Water passes only to lower fields.
  claim every field in 0..@shares.size { is_fed_from_above(field, @shares, @supplies) }
  // No field is short: it takes in what it drinks, and all that it passes on.
  claim every field, share in @shares {
    share.inflow == share.need + drawn_from(:field(field), @shares)
  }
  // No spring gives more than it has.
  claim every spring, supply in @supplies {
    supply.flow == supply.spare + drawn_from(:spring(spring), @shares)
  }
  // No water is lost on the way: what a spring's fields don't drink is spare.
  claim every spring, supply in @supplies {
    supply.flow == supply.spare + drunk_from(spring, @shares)
  }
  claim @supplies.sum(supply => supply.flow - supply.spare) == @shares.sum(share => share.need)

pub fn Waterworks.new() -> Waterworks { Waterworks {} }

pub fn Waterworks.add_spring(edit self, level: Height, flow: Size) {
  claim @supplies == old @supplies + [Supply { level, flow, spare: flow }]
  claim @shares == old @shares

  @supplies.push(Supply { level, flow, spare: flow })
}

// Whether a spring feeds no field.
pub fn Waterworks.is_idle(self, spring: Size) -> Bool {
  @shares.all(share => share.source != :spring(spring))
}

pub fn Waterworks.move_spring(edit self, spring: Size, level: Height) {
  require spring < @supplies.size and @is_idle(spring)
  claim @shares == old @shares and @supplies.size == old @supplies.size
  claim every k, supply in old @supplies {
    @supplies[k] == if k == spring { Supply { ..supply, level } } else { supply }
  }

  @supplies[spring].level = level
}

// Whether every spring could water its fields with this flow.
pub fn Waterworks.can_do_with(self, flow: Size) -> Bool {
  claim result == every spring in 0..@supplies.size { drunk_from(spring, @shares) <= flow }

  @supplies.all(supply => supply.flow - supply.spare <= flow)
}

pub fn Waterworks.set_flow(edit self, flow: Size) {
  require @can_do_with(flow)
  claim @shares == old @shares and @supplies.size == old @supplies.size
  claim every spring, supply in @supplies {
    supply.flow == flow and supply.level == (old @supplies)[spring].level
  }

  @supplies =
    @supplies.map(supply => Supply { ..supply, flow, spare: flow - (supply.flow - supply.spare) })
}

pub fn Waterworks.has(self, source: Source) -> Bool {
  match source {
    :spring(spring) => spring < @supplies.size
    :field(field) => field < @shares.size
  }
}

pub fn Waterworks.level_of(self, source: Source) -> Height {
  require @has(source)

  match source {
    :spring(spring) => @supplies[spring].level
    :field(field) => @shares[field].level
  }
}

pub fn Waterworks.spring_of(self, source: Source) -> Size {
  require @has(source)

  match source {
    :spring(spring) => spring
    :field(field) => @shares[field].spring
  }
}

// How much more could be drawn from this source without leaving any field short.
pub fn Waterworks.spare_at(self, source: Source) -> Size {
  require @has(source)
  claim result == @supplies[@spring_of(source)].flow - drunk_from(@spring_of(source), @shares)

  @supplies[@spring_of(source)].spare
}

// Adds a field, and sends what it needs down the whole chain from the spring.
pub fn Waterworks.connect(edit self, source: Source, level: Height, need: Size) {
  require @has(source) and level < @level_of(source) and need <= @spare_at(source)
  claim @shares.size == old @shares.size + 1 and @supplies.size == old @supplies.size
  claim @shares.last()
    == Share { source, spring: old @spring_of(source), level, need, inflow: need }

  claim @shares.sum(share => share.need) == old @shares.sum(share => share.need) + need
  claim every field, share in old @shares { is_kept(share, @shares[field]) }
  claim every spring, supply in old @supplies {
    @supplies[spring].level == supply.level
      and @supplies[spring].flow == supply.flow
      and @supplies[spring].spare
        == supply.spare - (if spring == old @spring_of(source) { need } else { 0 })
  }

  spring = @spring_of(source)
  @shares.push(Share { source, spring, level, need, inflow: need })
  var upstream = source
  while upstream is :field(field) {
    // The books balance everywhere but at `upstream`, which gives out `need` more than it has.
    invariant @shares.size == old @shares.size + 1
    invariant match upstream {
      :spring(head) => head == spring
      :field(above) => above < old @shares.size and @shares[above].spring == spring
    }

    invariant every k, share in @shares {
      share.inflow + (if upstream == :field(k) { need } else { 0 })
        == share.need + drawn_from(:field(k), @shares)
    }

    invariant every k, supply in @supplies {
      supply.flow + (if upstream == :spring(k) { need } else { 0 })
        == supply.spare + drawn_from(:spring(k), @shares)
    }

    @shares[field].inflow += need
    upstream = @shares[field].source
  }

  @supplies[spring].spare -= need
}

// The fields that water passes through on its way to this one, from the first below the spring to
// the field itself.
pub fn Waterworks.chain(self, field: Size) -> List<Size> {
  require field < @shares.size
  claim result.last() == field
  claim every link in result { link < @shares.size }
  claim @shares[result[0]].source == :spring(@shares[field].spring)
  claim every k in 1..result.size { @shares[result[k]].source == :field(result[k - 1]) }

  var chain: List<Size> = [field]
  while @shares[chain[0]].source is :field(above) {
    invariant every link in chain {
      link < @shares.size and @shares[link].spring == @shares[field].spring
    }

    chain.insert(0, above)
  }

  chain
}
