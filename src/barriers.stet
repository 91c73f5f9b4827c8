// Waits of many changes for many others. They aren't listed in pairs, since thousands of settings
// can refer to an entry that has thousands in it, and running out of memory stops the daemon.

// Each of the `later` changes waits for each of the `earlier` ones. These are their positions.
pub data Barrier { earlier: List<Size>, later: List<Size> }

// One of the barriers makes the later change wait for the earlier one.
pub spec fn separate(barriers: [Barrier], earlier: Size, later: Size) -> Bool {
  any barrier in barriers { barrier.earlier.has(earlier) and barrier.later.has(later) }
}

// Barriers among changes that are in order, as a rollback looks them up.
pub type Barriers {
  // Each barrier's earlier changes.
  pub readonly groups: List<List<Size>>,
  // For each change, the positions of the groups that it waits for.
  pub readonly awaited_groups: List<List<Size>>,
}
  claim every later, awaited in @awaited_groups {
    every group in awaited {
      group < @groups.size and every earlier in @groups[group] { earlier < later }
    }
  }

pub spec fn Barriers.make_wait(self, later: Size, earlier: Size) -> Bool {
  later < @awaited_groups.size
    and any group in @awaited_groups[later] { @groups[group].has(earlier) }
}

pub fn Barriers.of(barriers: [Barrier], change_count: Size) -> Barriers {
  claim result.awaited_groups.size == change_count
  claim every i in 0..change_count {
    every j in 0..change_count { result.make_wait(j, i) == separate(barriers, i, j) }
  }

  var awaited_groups = List.filled(change_count, List<Size>())
  for group, barrier in barriers {
    invariant every j in 0..change_count {
      every g: Size {
        awaited_groups[j].has(g)
          == (g < group and not barriers[g].earlier.is_empty() and barriers[g].later.has(j))
      }
    }

    invariant every j in 0..change_count {
      every g in awaited_groups[j] {
        g < group and every i in barriers[g].earlier { i < j }
      }
    }

    last = barrier.earlier.max() else continue
    spec so_far = awaited_groups
    for done, later in barrier.later {
      invariant every j in 0..change_count {
        every g: Size {
          awaited_groups[j].has(g)
            == (so_far[j].has(g) or (g == group and barrier.later[..done].has(j)))
        }
      }

      // The search for an order isn't proved, so its answer is checked.
      if later <= last { panic("the changes were put in order") }
      awaited_groups[later].push(group)
    }
  }

  Barriers { groups: barriers.map(barrier => copy barrier.earlier), awaited_groups }
}
