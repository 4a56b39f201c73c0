// Lets other modules' tests see how much memory the rosters take.

pub fn count(rosters: Rosters) -> Int { rosters.by_root.size }

pub fn room(rosters: Rosters) -> Int {
  rosters.rows.size + rosters.by_root.values().sum(roster => roster.capacity)
}
