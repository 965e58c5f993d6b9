// Counts how many of a target's reports have reached each branch, and so which are rare.
import ./cover { Branch }
import ./usage { Count }

// `hits` counts the reports that reached a branch. Noting the last of them lets a report be read
// without building a set of its branches, which matters since nearly all reports are redundant.
pub data Sightings { hits: Count = 0, last_report: Int = 0 }

pub spec fn hits_in(seen: Map<Branch, Sightings>, branch: Branch) -> Int {
  seen.get(branch)?.hits else 0
}

// Counts one hit on each branch, however often it's listed, and returns how many were new.
pub fn count_hits(edit seen: Map<Branch, Sightings>, branches: [Branch], report: Int) -> Size {
  proved require every _, sightings in seen {
    1 <= sightings.hits <= sightings.last_report < report
  }

  proved require report > 0
  claim every branch, sightings in seen {
    1 <= sightings.hits <= sightings.last_report <= report
      and (sightings.last_report == report) == branches.has(branch)
  }

  claim every branch: Branch {
    seen.has(branch) == ((old seen).has(branch) or branches.has(branch))
  }

  claim every branch: Branch {
    hits_in(seen, branch) == hits_in(old seen, branch) + Int(branches.has(branch))
  }

  claim result == seen.size - (old seen).size
  claim (result == 0) == every branch in branches { (old seen).has(branch) }

  known = seen.size
  for branch in branches {
    edit sightings = seen.get_or_insert(branch, Sightings {})
    if sightings.last_report != report {
      sightings.hits += 1
      sightings.last_report = report
    }
  }

  seen.size - known
}

// Returns the branch that the fewest reports have reached, and how many have.
pub fn find_rarest(branches: Set<Branch>, seen: Map<Branch, Sightings>) -> (Branch, Count) {
  proved require not branches.is_empty() and every branch in branches { seen.has(branch) }
  claim branches.has(result.0) and result.1 == hits_in(seen, result.0)
  claim every branch in branches { result.1 <= hits_in(seen, branch) }

  var rarest = branches.key_at(0)
  var fewest = seen[rarest].hits
  for branch in branches {
    hits = seen[branch].hits
    if hits < fewest { (rarest, fewest) = (branch, hits) }
  }

  (rarest, fewest)
}
