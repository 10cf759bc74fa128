// Tries the trails against a folder that, like ext4, always gives a new file the lowest free inode.
import unix { Change, ChangeKind }

table Name | text: Str {
  waiting  | "m.batch"
  kept     | "m.batch.kept"
  done     | "m.batch.done"
  hidden   | ".m"
}

type Step = create(Name) | remove(Name) | link(Name, to: Name) | rename(Name, to: Name)

// `birth` tells apart files that have had the same inode.
data File { inode: Int, birth: Int }

type Folder {
  files: Map<Name, File> = Map(),
  reports: List<Change> = [],
  step_number: Int = 0,
  arrivals: Int = 0,  // How many times a file has come to be m.batch.
}

fn Folder.report(edit self, kind: ChangeKind, name: Name) {
  move_id = if kind is :moved_away | :moved_here { @step_number } else { 0 }
  @reports.push(Change { id: 1, kind, move_id, name: copy name.text.bytes })
}

fn Folder.put(edit self, name: Name, file: File, kind: ChangeKind) {
  @files[name] = file
  if name is :waiting { @arrivals += 1 }
  @report(kind, name)
}

fn Folder.play(edit self, step: Step) {
  @step_number += 1
  match step {
    :create(name) => if not @files.has(name) {
      var inode = 0
      while @files.any((_, file) => file.inode == inode) { inode += 1 }
      @put(name, File { inode, birth: @step_number }, :created)
    }
    :remove(name) => if @files.swap_remove(name) is not none { @report(:removed, name) }
    :link(from, to) => if not @files.has(to) { @put(to, @files.get(from) else return, :created) }
    :rename(from, to) => if @files.get(from) != @files.get(to) {
      file = @files.swap_remove(from) else return
      @report(:moved_away, from)
      @put(to, file, :moved_here)
    }
  }
}

// Follows a file that has just been created as `first`, and returns the trails after the steps.
fn follow_through(edit folder: Folder, first: Name, steps: [Step]) -> Trails {
  var trails = Trails([])
  folder.play(:create(first))
  trails.follow("m", Version { inode: 0, stamp: "", size: 0, digest: "" })
  for step in steps { folder.play(step) }
  for change in folder.reports { trails.note(change) }
  trails
}

test "an unbroken trail is of the same file, which has been handed over once at most" (
  steps: List<Step>,
) {
  var folder = Folder {}
  if not follow_through(edit folder, each(:waiting, :kept), steps).is_unbroken("m") { return }
  expect folder.arrivals <= 1
  expect folder.files.all((name, file) => name is :hidden or file.inode != 0 or file.birth == 1)
}

test "links, renames and departures that are a batch's ordinary life break nothing" {
  steps: [Step] = [
    each(:link(:kept, :waiting), :rename(:kept, :waiting)),
    each(:remove(:kept), :create(:hidden)),
    each(:remove(:waiting), :rename(:waiting, :done)),
  ]

  var folder = Folder {}
  expect follow_through(edit folder, :kept, steps).is_unbroken("m")
}

test "nothing is sure after lost reports, or of a batch that the kernel is silent on" {
  expect not Trails(["m.batch"]).is_unbroken("m")

  var folder = Folder {}
  var trails = follow_through(edit folder, :waiting, [])
  trails.note(Change { id: -1, kind: :events_lost })
  expect not trails.is_unbroken("m")
  trails.start_afresh()
  expect trails.is_unbroken("m") and trails.last_version("m", 0) is none
}
