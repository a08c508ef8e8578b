// Puts a finished site in place of the last one in a single step, so that readers never get a mix
// of old and new editions, and the page of a town that has gone doesn't linger.

import io

// This file shows that a build made a folder. No build touches a folder that has files but lacks
// it.
const marker = ".opening-hours"

pub data NotOurs { folder: Text }
pub data HoldsSource { folder: Text, file: Text }

// The names of all that a build may replace or remove in the output folder.
data Folders {
  pages: Text,
  draft: Text,  // Where the new pages are written, and where old ones go to be removed.
  aside: Text,  // Where the old pages wait, on a disk that can't swap folders.
}

fn Folders.all(self) -> [Str; 3] { [@pages, @draft, @aside] }

// `sources` are the files that the site is made from, and `fill` is given a function that saves one
// file of it. Builds take turns, in no set order, and no other can publish between the call of
// `fill` and the end of this one.
pub fn replace<E>(
  out_path: Path,
  name: Str,
  sources: [Path],
  fill: fn(fn(Str, [u8]) fails io.Error) fails E | io.Error,
) {
  folders = Folders { pages: name, draft: ".{name}.draft", aside: ".{name}.old" }
  out = io.Folder.open_or_create(out_path)
  _lock = out.lock()

  folders.check_sources(out_path, sources)
  folders.check_ours(out)
  has_old_pages = folders.recover(out)
  {
    folders.write_draft(out, fill)
    folders.check_sources(out_path, sources)  // The editor may have moved one in the meantime.
  } catch e {
    folders.try_to_clear_up(out)
    fail e
  }

  folders.put_draft_in_place(out, has_old_pages)
}

// Fails if one of the sources really lies in one of the folders, through whatever links.
fn Folders.check_sources(self, out_path: Path, sources: [Path]) {
  for name in @all() {
    folder: Path = "{out_path}/{name}"
    if not io.exists(folder) { continue }
    for file in sources {
      if io.is_within(file, folder) {
        fail HoldsSource { folder: folder.display(), file: file.display() }
      }
    }
  }
}

// Fails if one of the folders isn't empty, and no build made it.
fn Folders.check_ours(self, out: io.Folder) {
  for name in @all() {
    if not out.exists(name) or out.exists("{name}/{marker}") { continue }
    if not out.list_names(name).is_empty() { fail NotOurs { folder: out.name_of(name) } }
  }
}

// Undoes whatever a run that was killed has left. Returns whether there are old pages, which is
// settled now so that a folder that someone makes in their place during the build isn't replaced.
fn Folders.recover(self, out: io.Folder) -> Bool {
  @put_back(out)
  has_old_pages = out.exists(@pages)
  @clear_up(out)
  has_old_pages
}

fn Folders.write_draft<E>(
  self,
  out: io.Folder,
  fill: fn(fn(Str, [u8]) fails io.Error) fails E | io.Error,
) {
  out.make_folders(@draft)

  // The marker comes first, or a run that's killed here would leave a draft that the next one
  // refuses. That rules out a save, which would begin with a temporary file of another name.
  out.open_to_write("{@draft}/{marker}").add("Each build replaces this whole folder.\n")
  fill((path, contents) => {
    full_path = "{@draft}/{path}"
    out.make_folders(full_path.cut_last('/').0, durable: false)
    out.save(full_path, contents, durable: false)
  })

  out.sync_tree(@draft)
}

fn Folders.put_draft_in_place(self, out: io.Folder, has_old_pages: Bool) {
  if not has_old_pages { return out.rename_new(@draft, @pages) }

  if not out.swap(@draft, @pages) {
    // This disk can't swap folders, so there's a moment with no pages.
    {
      out.rename_new(@pages, @aside)
      out.rename_new(@draft, @pages)
    } catch e {
      @put_back(out)
      fail e
    }
  }

  @try_to_clear_up(out)
}

// Restores the old pages if they were moved aside, and no new ones took their place.
fn Folders.put_back(self, out: io.Folder) {
  if out.exists(@aside) and not out.exists(@pages) { out.rename_new(@aside, @pages) }
}

// What's left over does no harm to the pages, and the next run tries again.
fn Folders.try_to_clear_up(self, out: io.Folder) {
  @clear_up(out) catch e { Log.line("opening-hours: couldn't clear up: {e}") }
}

// Old pages are renamed before they're removed, so that a part of them is never put back.
fn Folders.clear_up(self, out: io.Folder) {
  @remove_draft(out)
  if out.exists(@aside) {
    out.rename_new(@aside, @draft)
    @remove_draft(out)
  }
}

// The marker goes last, or a run that's killed here would leave a draft that the next one refuses.
fn Folders.remove_draft(self, out: io.Folder) {
  if not out.exists(@draft) { return }
  for name in out.list_names(@draft) {
    if name != marker { out.remove_tree("{@draft}/{name}") }
  }

  out.remove_tree(@draft)
}
