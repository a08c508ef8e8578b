// Puts a finished site in place of the last one in a single step, so that readers never get a mix
// of old and new editions, and the page of a town that has gone doesn't linger.

import io

// This file shows that a build made a folder. It's the first to be written and the last to be
// removed, so even a build that's killed leaves no other file without it.
const marker = ".opening-hours"

pub data NotOurs { folder: Text }
pub data HoldsSource { folder: Text, file: Text }

// All that a build may replace or remove: the pages, their draft, and where the old pages wait on a
// disk that can't swap folders.
fn folder_names(name: Str) -> [Text; 3] { [copy name, ".{name}.draft", ".{name}.old"] }

// `sources` are the files that the site is made from, and `fill` is given a function that saves one
// file of it. Builds take turns, in no set order, and no other can publish between the call of
// `fill` and the end of this one.
pub fn replace<E>(
  out: Path,
  name: Str,
  sources: [Path],
  fill: fn(fn(Str, [u8]) fails io.Error) fails E | io.Error,
) {
  folder = io.Folder.open_or_create(out)
  _lock = folder.lock()
  check_sources(out, name, sources)
  names = folder_names(name)
  for used in names {
    if is_foreign(folder, used) { fail NotOurs { folder: folder.name_of(used) } }
  }

  [_, draft, aside] = names
  put_back(folder, aside, name)
  has_old = folder.exists(name)
  clear_up(folder, draft, aside)  // A run that was killed may have left either.
  {
    write_draft(folder, draft, fill)
    check_sources(out, name, sources)  // The editor may have moved one in the meantime.
  } catch e {
    try_to_clear_up(folder, draft, aside)
    fail e
  }

  if not has_old { return folder.rename_new(draft, name) }

  if not folder.swap(draft, name) {
    // This disk can't swap folders, so there's a moment with no pages.
    {
      folder.rename_new(name, aside)
      folder.rename_new(draft, name)
    } catch e {
      put_back(folder, aside, name)
      fail e
    }
  }

  try_to_clear_up(folder, draft, aside)
}

// Fails if one of the sources really lies in a folder that's replaced, through whatever links.
fn check_sources(out: Path, name: Str, sources: [Path]) {
  for used in folder_names(name) {
    folder: Path = "{out}/{used}"
    if not io.exists(folder) { continue }
    for file in sources {
      if io.is_within(file, folder) {
        fail HoldsSource { folder: folder.display(), file: file.display() }
      }
    }
  }
}

fn is_foreign(folder: io.Folder, name: Str) -> Bool {
  folder.exists(name)
    and not folder.exists("{name}/{marker}")
    and not folder.list_names(name).is_empty()
}

// Restores the old pages if they were moved aside, and no new ones took their place.
fn put_back(folder: io.Folder, aside: Str, name: Str) {
  if folder.exists(aside) and not folder.exists(name) { folder.rename_new(aside, name) }
}

fn write_draft<E>(
  folder: io.Folder,
  draft: Str,
  fill: fn(fn(Str, [u8]) fails io.Error) fails E | io.Error,
) {
  folder.make_folders(draft)

  // A save would begin with a temporary file of another name.
  folder.open_to_write("{draft}/{marker}").add("Each build replaces this whole folder.\n")
  fill((path, contents) => {
    full_path = "{draft}/{path}"
    folder.make_folders(full_path.cut_last('/').0, durable: false)
    folder.save(full_path, contents, durable: false)
  })

  folder.sync_tree(draft)
}

// Old pages are renamed before they're removed, so that a part of them is never put back.
fn clear_up(folder: io.Folder, draft: Str, aside: Str) {
  remove_draft(folder, draft)
  if folder.exists(aside) {
    folder.rename_new(aside, draft)
    remove_draft(folder, draft)
  }
}

fn remove_draft(folder: io.Folder, draft: Str) {
  if not folder.exists(draft) { return }
  for name in folder.list_names(draft) {
    if name != marker { folder.remove_tree("{draft}/{name}") }
  }

  folder.remove_tree(draft)
}

// What's left over does no harm to the pages, and the next run tries again.
fn try_to_clear_up(folder: io.Folder, draft: Str, aside: Str) {
  clear_up(folder, draft, aside) catch e { Log.line("opening-hours: couldn't clear up: {e}") }
}
