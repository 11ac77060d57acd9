part of cell_set

spec fn CellSet.is_outdoor_run(self, first: Int, last: Int) -> Bool {
  0 <= first <= last < cell_count
    and every index in first..=last { @has(index) and @leads_outdoors(index) }
}

proof fn the_edge_leads_outdoors(set: CellSet) {
  claim every index in 0..cell_count {
    if loops.is_outermost(index) { set.leads_outdoors(index) }
  }
}

proof fn a_neighbor_leads_outdoors(set: CellSet, member: Int, next: Int) {
  require 0 <= member < cell_count and set.has(member) and set.leads_outdoors(member)
  require loops.share_a_side(member, next)
  claim if set.has(next) { set.leads_outdoors(next) }
}

// Each cell above or below a run has a neighbor in it.
proof fn the_next_rows_lead_outdoors(set: CellSet, first: Int, last: Int) {
  require set.is_outdoor_run(first, last)
  claim every index in first - side..=last - side {
    if set.has(index) { set.leads_outdoors(index) }
  } by {
    a_neighbor_leads_outdoors(set, index + side, index)
  }

  claim every index in first + side..=last + side {
    if set.has(index) { set.leads_outdoors(index) }
  } by {
    a_neighbor_leads_outdoors(set, index - side, index)
  }
}
