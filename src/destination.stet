// Finds out, before the session, whether its report could be saved, and what it would replace.
//
// A save that fails for a bad link or a read-only folder logs a hint of its own. A refusal has to
// be one line, so those two are looked for first.
import exec
import file_details
import io
import system { Setting }

type Abandoned {}

// Whether it's the profile, by any name or link.
pub fn is_profile(file: Path, profile: Path?) -> Bool {
  profile is some(input) and io.is_same_file(input, file)
}

// Whether it's a regular file that the console's command names, as its program or as an argument.
pub fn is_in_command(file: Path, program: Setting, arguments: [Setting]) -> Bool {
  report = io.stat(file) else return false
  if report.kind is not :file { return false }
  if arguments.any(argument => leads_to("{argument}", report)) { return true }
  if program.contains("/") { return leads_to("{program}", report) }
  exec.which(program) is some(found) and leads_to(found, report)
}

// An argument may be any text. If it can't be looked up, it leads the console to no file either.
fn leads_to(path: Path, file: io.Stat) -> Bool {
  (io.stat(path) catch _ { return false }) is some(found) and found.is_same_file(file)
}

// Fails if `io.save` would, as far as that can be known without changing what's there.
pub fn check(file: Path) {
  target = file_details.resolve_link(file)
  is_direct = is_written_directly(target.display())
  kind = io.stat(file)?.kind
  match kind {
    some(:folder) => fail io.error(file, :is_folder)
    some(:file) if is_direct => {
      if FileInfo.check_access(file, :write) is :failed(reason) { fail io.error(file, reason) }
    }
    some(:file) => {
      check_replaceable(target)
      rehearse_save(file)
    }
    none if is_direct => {
      // This replaces nothing. But stet can't trace a plain `none`, so it would guess that the path
      // from `exec.which` may be edited, and give an over-limits warning.
      io.create_new(target, replacing: if kind is none { none } else { target }).close()
      io.remove(target)
    }
    none => rehearse_save(file)

    // A device or a pipe has no contents to lose.
    else => io.save(file, "")
  }
}

// A save replaces most files with a new one, but not those in /sys or /dev, such as /dev/stderr.
fn is_written_directly(path: Str) -> Bool {
  names = path.split('/').filter(name => not name.is_empty())
  if not path.starts_with("/") or names.has("..") { return false }
  names is ["sys" | "dev", ..] and names is not ["dev", "shm", ..]
}

// Linux only lets a file be replaced if it may be removed, which a rehearsal doesn't get as far as.
// Removing it as a folder makes that check first, and then fails harmlessly with :not_folder.
fn check_replaceable(file: Path) {
  :ok(folder) = FileInfo.open_parent(file, :manage) else return  // The rehearsal will say why.
  path = file.display()
  name = system.raw_name_bytes(path.cut_last('/').1 else path)
  if FileControl.remove_folder_in(folder, name) is :failed(reason)
      and reason is :denied | :read_only {
    fail io.error(file, reason)
  }
}

fn rehearse_save(file: Path) {
  io.save_with(file, _ => fail Abandoned {}) catch Abandoned(_) {}
}
