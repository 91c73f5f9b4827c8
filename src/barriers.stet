// Waits of many changes for many others. They aren't listed in pairs, since thousands of settings
// can refer to an entry that has thousands in it, and running out of memory stops the daemon.

// Each of the `later` changes waits for each of the `earlier` ones. These are their positions.
pub data Barrier { earlier: List<Size>, later: List<Size> }

// Barriers among changes that are in order, as a rollback looks them up.
pub type Barriers {
  // Each barrier's earlier changes.
  pub readonly groups: List<List<Size>>,
  // For each change, the positions of the groups that it waits for.
  pub readonly awaited_groups: List<List<Size>>,
}
  claim every later, awaited in @awaited_groups {
    every group in awaited {
      group < @groups.size and every earlier in @groups[group] { earlier < later }
    }
  }

pub spec fn Barriers.make_wait(self, later: Size, earlier: Size) -> Bool {
  later < @awaited_groups.size
    and any group in @awaited_groups[later] { @groups[group].has(earlier) }
}

pub fn Barriers.of(barriers: [Barrier], change_count: Size) -> Barriers {
  claim result.awaited_groups.size == change_count

  var awaited_groups = List.filled(change_count, List<Size>())
  for group, barrier in barriers {
    last = barrier.earlier.max() else continue
    for later in barrier.later {
      // The search for an order isn't proved, so its answer is checked.
      if later <= last { panic("the changes were put in order") }
      awaited_groups[later].push(group)
    }
  }

  Barriers { groups: barriers.map(barrier => copy barrier.earlier), awaited_groups }
}
