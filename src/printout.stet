// A stop's last resort. It prints the scans that it can't keep on standard output, as valid input
// for the next start.
import json
import ./backlog { Backlog, Change }

// Either just the scans that weren't saved, or all that are held, if the saved ones are lost too.
pub type Scope = unsaved_scans | all_scans

pub type Printout {
  pub readonly scope: Scope,
  pub readonly changes: Size,  // how many of the unsaved changes it covers
}

pub fn print_unsaved(unsaved: [Change]) -> Printout {
  Log.line("the last save failed, so any scans that weren't saved follow on standard output")
  print_added(unsaved)
  Printout { scope: :unsaved_scans, changes: unsaved.size }
}

// `held` has the effect of the unsaved changes already, so this covers them too.
pub fn print_all(held: Backlog, unsaved: [Change]) -> Printout {
  Log.line("the state folder no longer has what was saved, so all scans follow on standard output")
  for _, lane in held.lanes {
    for scan in lane.scans { Console.print(json.encode(scan)) }
  }

  Printout { scope: :all_scans, changes: unsaved.size }
}

// Prints the scans that have come in since it last printed.
pub fn Printout.catch_up(edit self, unsaved: [Change]) {
  print_added(unsaved[@changes..])
  @changes = unsaved.size
}

fn print_added(changes: [Change]) {
  for change in changes {
    if change is :added(scan) { Console.print(json.encode(scan)) }
  }
}
